// Pairs the rows of a table that has several references by its right columns, if some other column
// is wrong in many rows.
//
// Such a fault spoils every fingerprint, and each right reference is shared by too many rows to
// lead to the one that has them all. But a reference to a row that's already paired is as good as a
// value, so the right columns can be looked up together.

import ./likeness { blend }
import ./pairing { Pairing }
import ./problem { Problem, Want }

// The greedy pairing weighs this many rows for each clue, so it needs no help with so few faults.
const few = 16

// A column is distrusted if it's to blame for one in this many of the rows that have no exact twin.
const rows_per_blamed_row = 10

// Stands for the key of any row that has no partner yet. No value has a negative number.
const unpaired_key = -1

// Some of one table's open rows and free rows.
type Group { open: List<Int> = [], free: List<Int> = [] }

// Hashes of what a group's open rows want in some columns, and of what its free rows hold there.
// They only suggest partners, so a collision can't make a result wrong.
type Prints { wanted: List<u64>, found: List<u64> }

pub fn pair_by_right_columns(problem: Problem, edit pairing: Pairing) {
  var unpaired = problem.tables.map(_ => Group {})
  for row, expected in problem.expected {
    if pairing.fates[row] is :open { unpaired[expected.table_id].open.push(row) }
  }

  for at, actual in problem.actual {
    if pairing.owners[at] is none { unpaired[actual.table_id].free.push(at) }
  }

  for table_id, rows in unpaired { pair_table(problem, edit pairing, table_id, rows) }
}

fn pair_table(problem: Problem, edit pairing: Pairing, table_id: Int, rows: Group) {
  layout = problem.tables[table_id]
  columns = List.filled_by(layout.is_plain.size, c => c)
  references = columns.filter(c => layout.holds_references(c))
  if references.size < 2 or rows.open.size <= few { return }

  // Where most references are to open rows, it takes their surroundings to tell rows apart.
  unknown_counts = columns.map(c => rows.open.count(row => {
    problem.expected[row].cells[c] is :key_of(home) and pairing.fates[home] is not :paired(_)
  }))

  if references.all(c => unknown_counts[c] * 2 > rows.open.size) { return }

  prints = columns.map(c => rows.prints(problem, pairing, c))
  trusted = trusted_columns(prints)
  groups = rows.split_by(combined(prints, trusted))
  twins = groups.filter(group => group.open.size == 1 and group.free.size == 1)
  has_wrong_column = trusted.size < columns.size
    or references.any(c => unknown_counts[c] > 0 and is_muddled(problem, twins, c))
  if not has_wrong_column { return }
  for group in twins { group.pair_off(problem, edit pairing) }

  // If only one cell tells a group's rows apart, those that agree in it just have to go first.
  if trusted.size + 1 < columns.size or unknown_counts.sum() > 0 { return }
  for group in rows.split_by(combined(prints, columns)) + groups {
    if group.open.all(row => pairing.referrers[row].is_empty()) {
      group.pair_off(problem, edit pairing)
    }
  }
}

fn Group.prints(self, problem: Problem, pairing: Pairing, column: Int) -> Prints {
  var prints = Prints { wanted: [], found: [] }, open_tables = List<Int>()
  for row in @open {
    want = problem.expected[row].cells[column]
    value = pairing.wanted_value(problem, want)
    prints.wanted.push(blend(u64(column), value else unpaired_key))
    if value is none {
      open_tables.push_unique(
        problem.expected[if want is :key_of(home) { home } else { row }].table_id
      )
    }
  }

  for at in @free {
    value = problem.actual[at].cells[column]
    is_unpaired = open_tables.any(table_id => {
      problem.tables[table_id].row_by_key.get(value) is some(target)
        and pairing.owners[target] is none
    })

    prints.found.push(blend(u64(column), if is_unpaired { unpaired_key } else { value }))
  }

  prints
}

fn Group.split_by(self, prints: Prints) -> List<Group> {
  var groups = Map<u64, Group>()
  for n, row in @open {
    groups.get_or_insert(prints.wanted[n], Group {}).open.push(row)
  }

  for n, at in @free {
    groups.get_or_insert(prints.found[n], Group {}).free.push(at)
  }

  groups.values()
}

// Pairs the rows that still have no partner, until one side runs out.
fn Group.pair_off(self, problem: Problem, edit pairing: Pairing) {
  var free = @free.filter(at => pairing.owners[at] is none)
  for row in @open {
    if pairing.fates[row] is :open {
      pairing.decide(problem, row, :paired(free.pop() else return))
    }
  }
}

// Leaves out the columns whose two sides have different values, and then one that has the same
// values in the wrong rows.
fn trusted_columns(prints: [Prints]) -> List<Int> {
  columns = List.filled_by(prints.size, c => c)
  miss_count = combined(prints, columns).miss_count()
  if miss_count <= few { return columns }

  tolerance = max(few, miss_count / rows_per_blamed_row)
  trusted = columns.filter(c => prints[c].miss_count() <= tolerance)
  whole = combined(prints, trusted)
  left_count = whole.miss_count()
  if left_count <= tolerance { return trusted }

  gains = trusted.map(c => (left_count - whole.merged(prints[c], (a, b) => a -% b).miss_count(), c))
  (gain, worst) = gains.max() else panic("rows only miss if they differ in some column")
  trusted.filter(c => c != worst or gain <= tolerance)
}

fn combined(prints: [Prints], columns: [Int]) -> Prints {
  var whole = Prints { wanted: prints[0].wanted.map(_ => 0), found: prints[0].found.map(_ => 0) }
  for c in columns { whole = whole.merged(prints[c], (a, b) => a +% b) }
  whole
}

fn Prints.merged(self, other: Prints, merge: fn(u64, u64) -> u64) -> Prints {
  Prints {
    wanted: List.filled_by(@wanted.size, n => merge(@wanted[n], other.wanted[n])),
    found: List.filled_by(@found.size, n => merge(@found[n], other.found[n])),
  }
}

// Returns how many rows of the smaller side have to differ from their partners in these columns.
fn Prints.miss_count(self) -> Int {
  var surplus = Map<u64, Int>()
  for print in @wanted { surplus.increment(print) }
  for print in @found { surplus.get_or_insert(print, 0) -= 1 }
  surplus.values().sum(count => max(count, 0)) - max(@wanted.size - @found.size, 0)
}

// Whether many of a column's cells would be wrong in these pairs, whatever keys its labels get. A
// label can only be right about one value, and a value about one label.
fn is_muddled(problem: Problem, twins: [Group], column: Int) -> Bool {
  var counts = Map<(Want, Int), Int>()
  for pair in twins {
    want = problem.expected[pair.open[0]].cells[column]
    counts.increment((want, problem.actual[pair.free[0]].cells[column]))
  }

  var by_want = Map<Want, Int>(), by_value = Map<Int, Int>()
  for (want, value), count in counts {
    by_want[want] = max(count, by_want.get(want) else 0)
    by_value[value] = max(count, by_value.get(value) else 0)
  }

  twins.size - min(by_want.values().sum(), by_value.values().sum()) > few
}
