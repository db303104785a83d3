// The tables in the form that the searches use. Values are numbered, each label is replaced by the
// row that it names, and each side's rows are numbered across all tables.

import ../tables { Cell, Value }
import ./picks { Picked }
import ./sorting { SortedTable }

// What an expected cell asks for: a value, the key of another row, or any key for its own row. A
// pick's label asks for a value, since its key is known.
pub type Want = value(Int) | key_of(Int) | own_key

// Two rows have the same `look` if they're in the same table and agree in all of its plain columns.
// Only such look-alikes can match.
pub data Row<C: Owned> { table_id: Int, look: Int, cells: List<C> }

pub data Table {
  key_column: Int?,
  // A column is plain if no expected row has a label in it.
  is_plain: List<Bool>,
  plain_count: Int,
  // The expected row that has each old key.
  old_keys: Map<Int, Int> = Map(),
  // The actual row that has each key.
  row_by_key: Map<Int, Int> = Map(),
}

// Whether some expected row has a label in this column, other than as its key.
pub fn Table.holds_references(self, column: Int) -> Bool {
  not @is_plain[column] and @key_column != column
}

// How many rows each side has of one look.
pub data LookCount { expected: Int = 0, actual: Int = 0 }

// A surplus, here and everywhere, is what's expected less what's actual.
pub fn LookCount.surplus(self) -> Int { @expected - @actual }

pub fn LookCount.is_on_both_sides(self) -> Bool { @expected > 0 and @actual > 0 }

pub data Problem {
  tables: List<Table> = [],
  expected: List<Row<Want>> = [],
  actual: List<Row<Int>> = [],
  // A value's number is its position here, and the same goes for looks. A look is a table's number,
  // followed by the values in its plain columns, and then by the key if that's an old one.
  values: Set<Value> = Set(),
  looks: Set<List<Int>> = Set(),
  look_counts: List<LookCount> = [],
  // The expected row that each label names. If the label is a key in several tables, this is the
  // first of those rows, and the others refer to it.
  homes: Map<Text, Int> = Map(),
  // The expected rows that have old keys, each with the actual row of that key if there is one.
  // They can't be paired in any other way.
  pinned: Map<Int, Int?> = Map(),
  picked: Picked,
  // By row and column, the expected cells that have a pick's label, and its position in
  // `picked.keys`.
  picked_cells: Map<(Int, Int), Int> = Map(),
}

// `old_keys` has each key from a snapshot that an expected row has, with its table. No actual row
// may have any other old key, unless a gone row gave it up.
pub fn Problem.new(
  sorted: [SortedTable],
  old_keys: Set<(Int, Value)> = Set(),
  take picked: Picked = Picked {},
) -> Problem {
  var problem = Problem { homes: find_homes(sorted, picked), picked }
  for table_id, sides in sorted {
    is_plain = List.filled_by(sides.width, c => sides.expected.all(row => row[c] is not :label(_)))
    plain_count = is_plain.count(each => each)
    problem.tables.push(Table { key_column: sides.key_column, is_plain, plain_count })
    for row in sides.expected { problem.add_expected(table_id, row, old_keys) }
    for row in sides.actual { problem.add_actual(table_id, row) }
  }

  problem.count_looks()
  problem
}

// Returns the same rows, with one value throughout a plain column.
pub fn Problem.without_values(self, table_id: Int, column: Int) -> Problem {
  var blind = Problem { ..self, looks: Set() }
  at = 1 + @tables[table_id].is_plain[..column].count(is_plain => is_plain)
  new_looks = @looks.keys().map(look => {
    var blanked = copy look
    if look[0] == table_id { blanked[at] = 0 }
    number(edit blind.looks, blanked)
  })

  for edit row in blind.expected {
    row.look = new_looks[row.look]
    if row.table_id == table_id { row.cells[column] = :value(0) }
  }

  for edit row in blind.actual {
    row.look = new_looks[row.look]
    if row.table_id == table_id { row.cells[column] = 0 }
  }

  blind.count_looks()
  blind
}

// Returns the row that was there. The new one has to have the same table and key.
pub fn Problem.replace_actual_row(edit self, at: Int, take row: Row<Int>) -> Row<Int> {
  @look_counts[@actual[at].look].actual -= 1
  @look_counts[row.look].actual += 1
  replace(edit @actual[at], row)
}

fn Problem.count_looks(edit self) {
  @look_counts = List.filled(@looks.size, LookCount {})
  for row in @expected { @look_counts[row.look].expected += 1 }
  for row in @actual { @look_counts[row.look].actual += 1 }
}

pub fn Problem.table_of_look(self, look: Int) -> Int { @looks.key_at(look)[0] }

pub fn Problem.values_of_look(self, look: Int) -> [Int] {
  @looks.key_at(look)[1..1 + @tables[@table_of_look(look)].plain_count]
}

// Whether each side has just one row of this look, so that they have to be paired.
pub fn Problem.is_one_of_a_kind(self, look: Int) -> Bool {
  @look_counts[look] == LookCount { expected: 1, actual: 1 }
}

// Returns a number for the label that an expected cell refers to, or none if it isn't a reference.
pub fn Problem.label_number(self, row: Int, column: Int) -> Int? {
  if @expected[row].cells[column] is :key_of(home) { return home }
  @expected.size + try @picked_cells.get((row, column))
}

// Returns the key of an actual row, which has to be in a table that has keys.
pub fn Problem.key(self, actual_row: Int) -> Int {
  row = @actual[actual_row]
  row.cells[@tables[row.table_id].key_column else panic("only a table with keys has labeled rows")]
}

// Returns the actual row that `value` refers to, in a cell that should refer to `expected_row`.
pub fn Problem.referent(self, expected_row: Int, value: Int) -> Int? {
  @tables[@expected[expected_row].table_id].row_by_key.get(value)
}

// Returns whether each table's rows are judged by more than their looks. If they aren't, it never
// pays to part two look-alikes: their partners would differ from each other in no more columns.
pub fn Problem.linked_tables(self) -> List<Bool> {
  var linked = List.filled(@tables.size, false)
  for row in @expected {
    for column, want in row.cells {
      if want is :own_key or @tables[row.table_id].is_plain[column] { continue }
      linked[row.table_id] = true
      if want is :key_of(home) { linked[@expected[home].table_id] = true }
    }
  }

  linked
}

fn find_homes(sorted: [SortedTable], picked: Picked) -> Map<Text, Int> {
  var homes = Map<Text, Int>(), first_row = 0
  for sides in sorted {
    if sides.key_column is some(key) {
      for at, row in sides.expected {
        if row[key] is :label(label) and not homes.has(label) and not picked.keys.has(label) {
          homes[label] = first_row + at
        }
      }
    }

    first_row += sides.expected.size
  }

  homes
}

fn Problem.add_expected(edit self, table_id: Int, row: [Cell], old_keys: Set<(Int, Value)>) {
  var cells = List<Want>(), look: List<Int> = [table_id]
  for c, cell in row {
    if cell is :label(label) and @picked.keys.position(label) is some(at) {
      cells.push(:value(number(edit @values, @picked.keys[label])))
      @picked_cells[(@expected.size, c)] = at
    } else if cell is :label(label) {
      home = @homes[label]
      is_own = home == @expected.size and @tables[table_id].key_column == c
      cells.push(if is_own { :own_key } else { :key_of(home) })
    } else {
      value = number(edit @values, cell.value() else panic("only a label has no value"))
      cells.push(:value(value))
      if @tables[table_id].is_plain[c] { look.push(value) }
    }
  }

  if @tables[table_id].key_column is some(c)
      and cells[c] is :value(key)
      and old_keys.has((table_id, @values.key_at(key))) {
    look.push(key)
    @tables[table_id].old_keys[key] = @expected.size
    @pinned[@expected.size] = none
  }

  @expected.push(Row { table_id, look: number(edit @looks, look), cells })
}

fn Problem.add_actual(edit self, table_id: Int, row: [Value]) {
  cells = row.map(value => number(edit @values, value))
  var look: List<Int> = [table_id]
  for c, value in cells {
    if @tables[table_id].is_plain[c] { look.push(value) }
  }

  if @tables[table_id].key_column is some(key) {
    @tables[table_id].row_by_key[cells[key]] = @actual.size
    if @tables[table_id].old_keys.get(cells[key]) is some(owner) {
      look.push(cells[key])
      @pinned[owner] = @actual.size
    }
  }

  @actual.push(Row { table_id, look: number(edit @looks, look), cells })
}

fn number<T: Key + Copy + Owned>(edit seen: Set<T>, item: T) -> Int {
  if seen.position(item) is some(known) { return known }
  seen.add(item)
  seen.size - 1
}
