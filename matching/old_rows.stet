// Checks the old rows that no expected row speaks for, and sets them aside. That takes no guess, so
// the searches never see them, and they can't pass for new rows.

import ./picks { Picked, resolve }
import ./problem { Problem }
import ./sorting { SortedTable }
import ./tables { ActualTable, Pick, Value }

// A row's checked values, and its number among the sorted rows of its side.
pub data NumberedRow { table_id: Int, number: Int, values: List<Value> }

// What went wrong with the rows that were set aside. A changed row is given as it was and as it is.
pub data Damage {
  changed: List<(NumberedRow, NumberedRow)> = [],
  lost: List<NumberedRow> = [],
  // The actual rows that have the keys of rows that should be gone, and didn't give them up.
  not_gone: List<NumberedRow> = [],
  // By number, those of them that are in tables that reuse keys, and the label that keeps each key.
  keepers: Map<Int, Text> = Map(),
}

pub fn Damage.is_empty(self) -> Bool {
  @changed.is_empty() and @lost.is_empty() and @not_gone.is_empty()
}

// What's left to search. `numbers` has the sorted number of each of the problem's actual rows.
pub data Remainder { problem: Problem, numbers: List<Int>, damage: Damage }

// Works through the tables in order. The counts are of the rows in the earlier ones.
type Sifter {
  picked: Picked,
  reusing_keys: [Text],
  old_count: Int = 0,
  actual_count: Int = 0,
  old_keys: Set<(Int, Value)> = Set(),
  damage: Damage = Damage {},
}

pub fn set_aside(
  take sorted: List<SortedTable>,
  old_tables: [ActualTable],
  picks: [Pick],
  reusing_keys: [Text],
) -> Remainder {
  claim if succeeds and old_tables.is_empty() { result.damage.is_empty() }

  var sifter = Sifter { picked: resolve(picks, sorted, old_tables), reusing_keys }
  var numbers = List<Int>()
  for table_id, edit sides in sorted {
    var is_aside = List.filled(sides.actual.size, false)
    if old_tables.get(table_id) is some(before) {
      sifter.sift(table_id, sides, before, edit is_aside)
      sifter.old_count += before.rows.size
    }

    for at, row in take replace(edit sides.actual, []) {
      if is_aside[at] { continue }
      sides.actual.push(row)
      numbers.push(sifter.actual_count + at)
    }

    sifter.actual_count += is_aside.size
  }

  Remainder {
    problem: Problem(sorted, sifter.old_keys, take sifter.picked),
    numbers,
    damage: sifter.damage,
  }
}

fn Sifter.sift(
  edit self,
  table_id: Int,
  sides: SortedTable,
  before: ActualTable,
  edit is_aside: [Bool],
) {
  // Equal rows are next to each other, so this only has to hold the first of them that's free.
  var next_free = Map<List<Value>, Int>()
  for at, row in reverse sides.actual { next_free[identity(sides, row)] = at }

  reuses_keys = @reusing_keys.has(before.name)
  for r, row in before.rows {
    values = copy row[..sides.width]
    if sides.key_column is some(c) and @picked.expected_keys.has((table_id, values[c])) {
      @old_keys.add((table_id, values[c]))
      continue
    }

    // Without a key, a row that should be gone can't be told from a new one, so it isn't set aside.
    is_gone = @picked.gone.has((table_id, r))
    if is_gone and sides.key_column is none { continue }

    // Nor can it where keys are reused. But a row with a label keeps its key, or else a new row's
    // label could be bound to the same one.
    keeper = if is_gone and reuses_keys {
      @label_of(table_id, sides, values) else continue
    } else {
      none
    }

    was = NumberedRow { table_id, number: @old_count + r, values }
    at = take_successor(sides, edit next_free, was.values) else {
      if not is_gone { @damage.lost.push(was) }
      continue
    }

    is_aside[at] = true
    if is_gone or sides.actual[at] != was.values {
      now = NumberedRow { table_id, number: @actual_count + at, values: sides.actual[at] }
      if is_gone { @damage.not_gone.push(now) } else { @damage.changed.push((was, now)) }
      if keeper is some(label) { @damage.keepers[now.number] = label }
    }
  }
}

fn Sifter.label_of(self, table_id: Int, sides: SortedTable, row: [Value]) -> Text? {
  copy try @picked.labels.get((table_id, row[try sides.key_column]))
}

// Returns what makes a row the same one before and after: its key, or else all that's checked.
fn identity(sides: SortedTable, row: [Value]) -> [Value] {
  if sides.key_column is some(c) { row[c..c + 1] } else { row }
}

// Returns the actual row that an old one accounts for, which no other can then have.
fn take_successor(sides: SortedTable, edit next_free: Map<List<Value>, Int>, was: [Value]) -> Int? {
  edit next = next_free.get(identity(sides, was)) else return none
  if identity(sides, try sides.actual.get(next)) != identity(sides, was) { return none }
  next += 1
  next - 1
}
