// Pairs the rows of a table that has several references by its right columns, if some other column
// is wrong in many rows.
//
// Such a fault spoils every fingerprint, and each right reference is shared by too many rows to
// lead to the one that has them all. But a reference to a row that's already paired is as good as a
// value, so the right columns can be looked up together.

import ../closest/pairing { Pairing }
import ../input/problem { Problem, Want }
import ./likeness { blend, suggestions_per_clue }

// The greedy pairing weighs this many rows for each clue, so it needs no help with so few faults.
const tolerated_faults = suggestions_per_clue

// A column counts as wrong if it's to blame for one in this many of the rows that have no exact
// twin.
const rows_per_blamed_row = 10

// Stands for the key of any row that has no partner yet. No value has a negative number.
const unpaired_key = -1

// Some of one table's open rows and free rows.
type Group { open: List<Int> = [], free: List<Int> = [] }

// Hashes of what a group's open rows want in some columns, and of what its free rows hold there.
// They only suggest partners, so a collision can't make a result wrong.
type Prints { wanted: List<u64>, found: List<u64> }

pub fn pair_by_right_columns(problem: Problem, edit pairing: Pairing) {
  var unpaired = problem.tables.map(_ => Group {})
  for row, expected in problem.expected {
    if pairing.fates[row] is :open { unpaired[expected.table_id].open.push(row) }
  }

  for at, actual in problem.actual {
    if pairing.owners[at] is none { unpaired[actual.table_id].free.push(at) }
  }

  for table_id, rows in take unpaired {
    if Survey.of(problem, pairing, table_id, rows) is some(survey) {
      survey.pair_table(problem, edit pairing)
    }
  }
}

// What one table's unpaired rows have in each column.
type Survey {
  rows: Group,
  columns: List<Int>,
  references: List<Int>,
  // By column, how many of the open rows refer to a row that has no partner.
  unknown_counts: List<Int>,
  prints: List<Prints>,
  right_columns: List<Int>,
}

// Returns none for a table that's better left to the greedy pairing.
fn Survey.of(problem: Problem, pairing: Pairing, table_id: Int, take rows: Group) -> Survey? {
  layout = problem.tables[table_id]
  columns = List.filled_by(layout.is_plain.size, c => c)
  references = columns.filter(c => layout.holds_references(c))

  // The greedy pairing copes with a single column of references, and with so few rows.
  if references.size < 2 or rows.open.size <= tolerated_faults { return none }

  unknown_counts = columns.map(c => rows.open.count(row => {
    problem.expected[row].cells[c] is :key_of(home) and pairing.fates[home] is not :paired(_)
  }))

  // Where most references are to open rows, it takes their surroundings to tell rows apart.
  if references.all(c => unknown_counts[c] * 2 > rows.open.size) { return none }

  prints = columns.map(c => rows.prints(problem, pairing, c))
  Survey { rows, columns, references, unknown_counts, right_columns: right_columns(prints), prints }
}

// First pairs the twins, which are the rows that the right columns tell from all others, and then
// the rows that only a wrong cell tells apart. With no wrong column, the greedy pairing needs no
// help.
fn Survey.pair_table(self, problem: Problem, edit pairing: Pairing) {
  groups = @rows.split_by(combined(@prints, @right_columns))
  twins = groups.filter(group => group.open.size == 1 and group.free.size == 1)
  if not @has_wrong_column(problem, twins) { return }

  for group in twins { group.pair_off(problem, edit pairing) }
  if @leaves_one_cell_in_doubt() { @pair_interchangeable_rows(problem, edit pairing, groups) }
}

// Prints can't show that references to open rows are wrong, so those are judged by the twins.
fn Survey.has_wrong_column(self, problem: Problem, twins: [Group]) -> Bool {
  @right_columns.size < @columns.size
    or @references.any(c => @unknown_counts[c] > 0 and is_muddled(problem, twins, c))
}

// Whether every reference's key is known, and all the columns but one are right.
fn Survey.leaves_one_cell_in_doubt(self) -> Bool {
  @right_columns.size + 1 >= @columns.size and @unknown_counts.sum() == 0
}

// The rows of each group differ in one cell at most. If nothing refers to them, any of them will do
// for another, so long as those that agree in that cell too go first.
fn Survey.pair_interchangeable_rows(
  self,
  problem: Problem,
  edit pairing: Pairing,
  groups: [Group],
) {
  for group in @rows.split_by(combined(@prints, @columns)) + groups {
    if group.open.all(row => pairing.referrers[row].is_empty()) {
      group.pair_off(problem, edit pairing)
    }
  }
}

fn Group.prints(self, problem: Problem, pairing: Pairing, column: Int) -> Prints {
  var prints = Prints { wanted: [], found: [] }, open_tables = List<Int>()
  for row in @open {
    want = problem.expected[row].cells[column]
    value = pairing.wanted_value(problem, want)
    prints.wanted.push(blend(u64(column), value else unpaired_key))
    if value is none {
      open_tables.push_unique(
        problem.expected[if want is :key_of(home) { home } else { row }].table_id
      )
    }
  }

  for at in @free {
    value = problem.actual[at].cells[column]
    is_unpaired = open_tables.any(table_id => {
      problem.tables[table_id].row_by_key.get(value) is some(target)
        and pairing.owners[target] is none
    })

    prints.found.push(blend(u64(column), if is_unpaired { unpaired_key } else { value }))
  }

  prints
}

fn Group.split_by(self, prints: Prints) -> List<Group> {
  var groups = Map<u64, Group>()
  for n, row in @open {
    groups.get_or_insert(prints.wanted[n], Group {}).open.push(row)
  }

  for n, at in @free {
    groups.get_or_insert(prints.found[n], Group {}).free.push(at)
  }

  groups.values()
}

// Pairs the rows that still have no partner, until one side runs out.
fn Group.pair_off(self, problem: Problem, edit pairing: Pairing) {
  var free = @free.filter(at => pairing.owners[at] is none)
  for row in @open {
    if pairing.fates[row] is :open {
      pairing.decide(problem, row, :paired(free.pop() else return))
    }
  }
}

// Leaves out the columns whose two sides have different values, and then one that has the same
// values in the wrong rows.
fn right_columns(prints: [Prints]) -> List<Int> {
  columns = List.filled_by(prints.size, c => c)
  miss_count = combined(prints, columns).miss_count()
  if miss_count <= tolerated_faults { return columns }

  tolerance = max(tolerated_faults, miss_count / rows_per_blamed_row)
  right = columns.filter(c => prints[c].miss_count() <= tolerance)
  whole = combined(prints, right)
  left_count = whole.miss_count()
  if left_count <= tolerance { return right }

  gains = right.map(c => (left_count - whole.merged(prints[c], (a, b) => a -% b).miss_count(), c))
  (gain, worst) = gains.max() else panic("rows only miss if they differ in some column")
  right.filter(c => c != worst or gain <= tolerance)
}

fn combined(prints: [Prints], columns: [Int]) -> Prints {
  var whole = Prints { wanted: prints[0].wanted.map(_ => 0), found: prints[0].found.map(_ => 0) }
  for c in columns { whole = whole.merged(prints[c], (a, b) => a +% b) }
  whole
}

fn Prints.merged(self, other: Prints, merge: fn(u64, u64) -> u64) -> Prints {
  Prints {
    wanted: List.filled_by(@wanted.size, n => merge(@wanted[n], other.wanted[n])),
    found: List.filled_by(@found.size, n => merge(@found[n], other.found[n])),
  }
}

// Returns how many rows of the smaller side have to differ from their partners in these columns.
fn Prints.miss_count(self) -> Int {
  var surplus = Map<u64, Int>()
  for print in @wanted { surplus.increment(print) }
  for print in @found { surplus.get_or_insert(print, 0) -= 1 }
  surplus.values().sum(count => max(count, 0)) - max(@wanted.size - @found.size, 0)
}

// Whether many of a column's cells would be wrong in these pairs, whatever keys its labels get. A
// label can only be right about one value, and a value about one label.
fn is_muddled(problem: Problem, twins: [Group], column: Int) -> Bool {
  var counts = Map<(Want, Int), Int>()
  for pair in twins {
    want = problem.expected[pair.open[0]].cells[column]
    counts.increment((want, problem.actual[pair.free[0]].cells[column]))
  }

  var by_want = Map<Want, Int>(), by_value = Map<Int, Int>()
  for (want, value), count in counts {
    by_want[want] = max(count, by_want.get(want) else 0)
    by_value[value] = max(count, by_value.get(value) else 0)
  }

  twins.size - min(by_want.values().sum(), by_value.values().sum()) > tolerated_faults
}
