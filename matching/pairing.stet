// A partial match while it's being built, and the number of expected cells that it gets wrong.
//
// A row is paired with a look-alike wherever there is one. Only the rows that are left over may be
// paired with a row that has other values, or with none.

import ./problem { Problem }

// `paired` has an actual row.
pub type Fate = open | missing | paired(Int)

pub data Referrer { row: Int, column: Int }

pub type Pairing {
  pub readonly fates: List<Fate>,
  // The expected row that each actual row is paired with.
  pub readonly owners: List<Int?>,
  // For each look, its open expected rows less its free actual rows.
  pub readonly surplus: List<Int>,
  // The cells of other expected rows that refer to each one.
  pub readonly referrers: List<List<Referrer>>,
  // The cells that are wrong, whatever becomes of the open rows.
  pub readonly wrong_count: Int = 0,
}

pub fn Pairing.new(problem: Problem) -> Pairing {
  var surplus = List.filled(problem.looks.size, 0)
  var referrers = List.filled(problem.expected.size, List<Referrer>())
  for row, expected in problem.expected {
    surplus[expected.look] += 1
    for column, want in expected.cells {
      if want is :key_of(home) and home != row { referrers[home].push(Referrer { row, column }) }
    }
  }

  for actual in problem.actual { surplus[actual.look] -= 1 }

  fates = List.filled(problem.expected.size, Fate.open)
  Pairing { fates, owners: List.filled_by(problem.actual.size, _ => none), surplus, referrers }
}

pub fn Pairing.partner(self, row: Int) -> Int? {
  if @fates[row] is :paired(partner) { partner } else { none }
}

// Whether an open row may be given this fate.
pub fn Pairing.allows(self, problem: Problem, row: Int, fate: Fate) -> Bool {
  expected = problem.expected[row]
  :paired(partner) = fate else return @surplus[expected.look] > 0
  actual = problem.actual[partner]
  if @owners[partner] is not none or actual.table_id != expected.table_id { return false }
  actual.look == expected.look or (@surplus[expected.look] > 0 and @surplus[actual.look] < 0)
}

pub fn Pairing.decide(edit self, problem: Problem, row: Int, fate: Fate) {
  require @fates[row] is :open and fate is not :open and @allows(problem, row, fate)

  @fates[row] = fate
  @surplus[problem.expected[row].look] -= 1
  if fate is :paired(partner) {
    @owners[partner] = row
    @surplus[problem.actual[partner].look] += 1
  }

  @wrong_count += @blame(problem, row)
}

pub fn Pairing.reopen(edit self, problem: Problem, row: Int) {
  require @fates[row] is not :open

  @wrong_count -= @blame(problem, row)
  @surplus[problem.expected[row].look] += 1
  if replace(edit @fates[row], :open) is :paired(partner) {
    @owners[partner] = none
    @surplus[problem.actual[partner].look] -= 1
  }
}

// Every cell of a missing row is wrong, apart from the label that names it, which asks for nothing.
pub fn Pairing.is_wrong(self, problem: Problem, row: Int, column: Int) -> Bool {
  want = problem.expected[row].cells[column]
  :paired(partner) = @fates[row] else return @fates[row] is :missing and want is not :own_key
  found = problem.actual[partner].cells[column]
  match want {
    :own_key => false
    :value(value) => found != value
    :key_of(home) => match @fates[home] {
      :open => false
      :missing => true
      :paired(target) => found != problem.key(target)
    }
  }
}

// Returns the number of cells that wouldn't be known to be wrong if this row were open.
fn Pairing.blame(self, problem: Problem, row: Int) -> Int {
  var count = 0
  for column in 0..problem.expected[row].cells.size {
    if @is_wrong(problem, row, column) { count += 1 }
  }

  count + @referrers[row].count(from => {
    @fates[from.row] is :paired(_) and @is_wrong(problem, from.row, from.column)
  })
}
