// A partial match while it's being built, and what it gets wrong.

import ../input/problem { Problem, Want }
import ./bundles { Bundles }
import ./cost { Cost }
import ./leftovers { Leftovers }

// `paired` has an actual row.
pub type Fate = open | missing | paired(Int)

pub data Referrer { row: Int, column: Int }

pub type Pairing {
  pub readonly fates: List<Fate>,
  // The expected row that each actual row is paired with.
  pub readonly owners: List<Int?>,
  pub readonly leftovers: Leftovers,
  // The cells of other expected rows that refer to each one.
  pub readonly referrers: List<List<Referrer>>,
  // The cells that are wrong, whatever becomes of the open rows.
  pub readonly wrong_count: Int = 0,
  unlike_count: Int = 0,
  pub readonly bundles: Bundles,
}

// Every row starts open, apart from the pinned ones.
pub fn Pairing.new(problem: Problem) -> Pairing {
  var referrers = List.filled(problem.expected.size, List<Referrer>())
  for row, expected in problem.expected {
    for column, want in expected.cells {
      if want is :key_of(home) and home != row { referrers[home].push(Referrer { row, column }) }
    }
  }

  var pairing = Pairing {
    fates: List.filled(problem.expected.size, Fate.open),
    owners: List.filled_by(problem.actual.size, _ => none),
    leftovers: Leftovers(problem),
    referrers,
    bundles: Bundles(problem),
  }

  for row, partner in problem.pinned {
    pairing.decide(problem, row, if partner is some(at) { :paired(at) } else { :missing })
  }

  pairing
}

// Gives each row its fate, apart from the pinned ones, which have theirs already.
pub fn Pairing.of_fates(problem: Problem, fates: [Fate]) -> Pairing {
  var pairing = Pairing(problem)
  for row, fate in fates {
    if not problem.pinned.has(row) { pairing.decide(problem, row, fate) }
  }

  pairing
}

pub fn Pairing.of_partners(problem: Problem, partners: [Int]) -> Pairing {
  Pairing.of_fates(problem, partners.map(partner => Fate.paired(partner)))
}

// While some rows are open, this is a cost that no fates for them can beat.
pub fn Pairing.cost(self) -> Cost {
  wrong_cells = @wrong_count + @leftovers.cell_count
  unlike_rows = @unlike_count + @leftovers.row_count
  Cost { mistakes: wrong_cells - @bundles.repeat_count, unlike_rows, wrong_cells }
}

pub fn Pairing.partner(self, row: Int) -> Int? {
  if @fates[row] is :paired(partner) { partner } else { none }
}

pub fn Pairing.is_with_look_alike(self, problem: Problem, row: Int) -> Bool {
  @partner(row) is some(partner) and problem.actual[partner].look == problem.expected[row].look
}

// Returns the value that a cell should hold, or none if any will do or its label has no key.
pub fn Pairing.wanted_value(self, problem: Problem, want: Want) -> Int? {
  match want {
    :own_key => none
    :value(value) => value
    :key_of(home) => problem.key(try @partner(home))
  }
}

// Of the rows that are `led_to_by_referrers`, a guess only weighs this many.
pub const leads_to_weigh = 8

// Returns the rows that the partners of this row's referrers refer to, the commonest first.
pub fn Pairing.led_to_by_referrers(self, problem: Problem, row: Int) -> List<Int> {
  var votes = Map<Int, Int>()
  for from in @referrers[row] {
    partner = @partner(from.row) else continue
    votes.increment(problem.referent(row, problem.actual[partner].cells[from.column]) else continue)
  }

  votes.keys().sorted_by(target => -votes[target])
}

// Whether an open row may be given this fate. Any free row of its table will do.
pub fn Pairing.allows(self, problem: Problem, row: Int, fate: Fate) -> Bool {
  :paired(partner) = fate else return true
  @owners[partner] is none and problem.actual[partner].table_id == problem.expected[row].table_id
}

// Whether a fate is allowed, and leaves as many rows as before able to be paired with look-alikes.
// So only a row that's left over may take a row with other values, or none.
pub fn Pairing.keeps_most_alike(self, problem: Problem, row: Int, fate: Fate) -> Bool {
  if not @allows(problem, row, fate) { return false }
  ours = problem.expected[row].look
  :paired(partner) = fate else return @leftovers.surplus[ours] > 0
  theirs = problem.actual[partner].look
  ours == theirs or (@leftovers.surplus[ours] > 0 and @leftovers.surplus[theirs] < 0)
}

pub fn Pairing.decide(edit self, problem: Problem, row: Int, fate: Fate) {
  require @fates[row] is :open and fate is not :open and @allows(problem, row, fate)

  @fates[row] = fate
  if fate is :paired(partner) { @owners[partner] = row }
  @count_row(problem, row, 1)
}

pub fn Pairing.reopen(edit self, problem: Problem, row: Int) {
  require @fates[row] is not :open and not problem.pinned.has(row)

  @count_row(problem, row, -1)
  if replace(edit @fates[row], :open) is :paired(partner) { @owners[partner] = none }
}

// Every cell of a missing row is wrong, apart from the label that names it, which asks for nothing.
pub fn Pairing.is_wrong(self, problem: Problem, row: Int, column: Int) -> Bool {
  want = problem.expected[row].cells[column]
  :paired(partner) = @fates[row] else return @fates[row] is :missing and want is not :own_key
  found = problem.actual[partner].cells[column]
  match want {
    :own_key => false
    :value(value) => found != value
    :key_of(home) => match @fates[home] {
      :open => false
      :missing => true
      :paired(target) => found != problem.key(target)
    }
  }
}

// Returns the number of cells that wouldn't be known to be wrong if this row were open.
pub fn Pairing.blame(self, problem: Problem, row: Int) -> Int {
  var count = 0
  for column in 0..problem.expected[row].cells.size {
    if @is_wrong(problem, row, column) { count += 1 }
  }

  count + @referrers[row].count(from => {
    @fates[from.row] is :paired(_) and @is_wrong(problem, from.row, from.column)
  })
}

// Returns the blame that an open row would have with this partner. It's quicker than deciding it.
pub fn Pairing.blame_with(edit self, problem: Problem, row: Int, partner: Int) -> Int {
  require @fates[row] is :open

  @fates[row] = :paired(partner)
  count = @blame(problem, row)
  @fates[row] = :open
  count
}

// Returns a quick lower bound on the cost after an open row takes this partner.
pub fn Pairing.least_cost_with(edit self, problem: Problem, row: Int, partner: Int) -> Cost {
  var least = @cost()
  least.wrong_cells += @blame_with(problem, row, partner)

  // If the row is left over, one of its wrong values has been counted already.
  if problem.expected[row].look != problem.actual[partner].look { least.wrong_cells -= 1 }
  least
}

// Adds a decided row to the running counts. A `sign` of -1 takes it out again.
fn Pairing.count_row(edit self, problem: Problem, row: Int, sign: Int) {
  expected = problem.expected[row]
  found = @partner(row).map(partner => problem.actual[partner].look)
  if found != expected.look {
    @unlike_count += sign
    @leftovers.add(problem, expected.table_id, expected.look, -sign)
    if found is some(look) { @leftovers.add(problem, expected.table_id, look, sign) }
  }

  @count_cells(problem, row, sign)
}

// Counts the cells that wouldn't be known if this row were open.
fn Pairing.count_cells(edit self, problem: Problem, row: Int, sign: Int) {
  for column in 0..problem.expected[row].cells.size {
    is_wrong = @is_wrong(problem, row, column)
    if is_wrong { @wrong_count += sign }
    if @bundles.has(row, column) {
      held = @partner(row).map(partner => problem.actual[partner].cells[column])
      @bundles.count_held(row, column, held, sign)
      if is_wrong { @bundles.count_wrong(row, column, sign) }
    }
  }

  for from in @referrers[row] {
    if @fates[from.row] is :paired(_) and @is_wrong(problem, from.row, from.column) {
      @wrong_count += sign
      @bundles.count_wrong(from.row, from.column, sign)
    }
  }
}
