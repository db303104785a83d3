// Checks the old rows that no expected row speaks for, and sets them aside. That takes no guess, so
// the searches never see them, and they can't pass for new rows.

import ../tables { ActualTable, Pick, Value }
import ./picks { Picked, resolve }
import ./problem { Problem }
import ./sorting { SortedTable }

// A row's checked values, and its number among the sorted rows of its side.
pub data NumberedRow { table_id: Int, number: Int, values: List<Value> }

// An actual row that no expected row accounts for. In a table that reuses keys, `key_kept_by` is
// the label of the gone row whose key it has.
pub data SpareRow { row: NumberedRow, key_kept_by: Text? = none }

// What went wrong with the rows that were set aside. A changed row is given as it was and as it is.
pub data Damage {
  changed: List<(NumberedRow, NumberedRow)> = [],
  lost: List<NumberedRow> = [],
  // The actual rows that have the keys of rows that should be gone, and didn't give them up.
  not_gone: List<SpareRow> = [],
}

pub fn Damage.is_empty(self) -> Bool {
  @changed.is_empty() and @lost.is_empty() and @not_gone.is_empty()
}

// What's left to search. `numbers` has the sorted number of each of the problem's actual rows.
pub data Remainder { problem: Problem, numbers: List<Int>, damage: Damage }

// Works through the tables in order. The counts are of the rows in the earlier ones.
type Sifter {
  picked: Picked,
  reusing_keys: [Text],
  old_count: Int = 0,
  actual_count: Int = 0,
  old_keys: Set<(Int, Value)> = Set(),
  damage: Damage = Damage {},
}

pub fn set_aside(
  take sorted: List<SortedTable>,
  old_tables: [ActualTable],
  picks: [Pick],
  reusing_keys: [Text],
) -> Remainder {
  claim if succeeds and old_tables.is_empty() { result.damage.is_empty() }

  var sifter = Sifter { picked: resolve(picks, sorted, old_tables), reusing_keys }
  var numbers = List<Int>()
  for table_id, edit sides in sorted {
    is_aside = if old_tables.get(table_id) is some(before) {
      sifter.sift(table_id, sides, before)
    } else {
      List.filled(sides.actual.size, false)
    }

    for at, row in take replace(edit sides.actual, []) {
      if is_aside[at] { continue }
      sides.actual.push(row)
      numbers.push(sifter.actual_count + at)
    }

    sifter.actual_count += is_aside.size
  }

  Remainder {
    problem: Problem(sorted, sifter.old_keys, take sifter.picked),
    numbers,
    damage: sifter.damage,
  }
}

// What should have become of an old row.
type Duty =
  | stay
  // An expected row has this key, and says what the row should hold now.
  | change(Value)
  // It should be gone, and a new row may take its place. So an actual row that's like it can't be
  // told from a new one, and is left to the search.
  | give_way
  // It should be gone, and no other row may have its key. This has the label that's the reason, if
  // the table reuses keys.
  | keep_key(Text?)

// Checks one table's old rows, and returns whether each of its actual rows is set aside.
fn Sifter.sift(edit self, table_id: Int, sides: SortedTable, before: ActualTable) -> List<Bool> {
  var successors = Successors(table_id, sides, @actual_count)
  reuses_keys = @reusing_keys.has(before.name)
  for r, row in before.rows {
    was = NumberedRow { table_id, number: @old_count + r, values: copy row[..sides.width] }
    is_gone = @picked.gone.has((table_id, r))
    match @duty_of(was, sides.key_column, is_gone, reuses_keys) {
      :stay => @damage.check_stayed(was, edit successors)
      :change(key) => _ = @old_keys.add((table_id, key))
      :give_way => {}
      :keep_key(label) => @damage.check_gone(was, label, edit successors)
    }
  }

  @old_count += before.rows.size
  take successors.is_taken
}

fn Sifter.duty_of(
  self,
  was: NumberedRow,
  key_column: Int?,
  is_gone: Bool,
  reuses_keys: Bool,
) -> Duty {
  c = key_column else return if is_gone { :give_way } else { :stay }
  if @picked.expected_keys.has((was.table_id, was.values[c])) { return :change(was.values[c]) }
  if not is_gone { return :stay }

  // A gone row only gives up its key in a table that reuses keys, and only if it has no label. Or
  // else a new row's label could be bound to the same key.
  if not reuses_keys { return :keep_key(none) }
  label = @picked.labels.get((was.table_id, was.values[c])) else return :give_way
  :keep_key(label)
}

fn Damage.check_stayed(edit self, take was: NumberedRow, edit successors: Successors) {
  at = successors.take_for(was.values) else return @lost.push(was)
  if successors.sides.actual[at] != was.values { @changed.push((was, successors.row(at))) }
}

fn Damage.check_gone(edit self, was: NumberedRow, key_kept_by: Text?, edit successors: Successors) {
  at = successors.take_for(was.values) else return
  @not_gone.push(SpareRow { row: successors.row(at), key_kept_by })
}

// One table's actual rows, and which of them an old row has accounted for.
type Successors {
  table_id: Int,
  sides: read SortedTable,
  first_number: Int,
  is_taken: List<Bool>,
  // Equal rows are next to each other, so this only has to hold the first of them that's free.
  next_free: Map<List<Value>, Int>,
}

fn Successors.new(table_id: Int, sides: SortedTable, first_number: Int) -> Successors {
  var next_free = Map<List<Value>, Int>()
  for at, row in reverse sides.actual { next_free[identity(sides, row)] = at }
  is_taken = List.filled(sides.actual.size, false)
  Successors { table_id, sides, first_number, is_taken, next_free }
}

// Returns the actual row that an old one accounts for, which no other can then have.
fn Successors.take_for(edit self, was: [Value]) -> Int? {
  edit next = @next_free.get(identity(@sides, was)) else return none
  if identity(@sides, try @sides.actual.get(next)) != identity(@sides, was) { return none }
  @is_taken[next] = true
  next += 1
  next - 1
}

fn Successors.row(self, at: Int) -> NumberedRow {
  NumberedRow { table_id: @table_id, number: @first_number + at, values: @sides.actual[at] }
}

// Returns what makes a row the same one before and after: its key, or else all that's checked.
fn identity(sides: SortedTable, row: [Value]) -> [Value] {
  if sides.key_column is some(c) { row[c..c + 1] } else { row }
}
