// Which tables can be compared. Validation is proved to accept these, and no others.

import ../tables { ActualTable, Cell, ExpectedTable, Pick, Snapshot, Value }

pub spec fn are_comparable(
  expected: [ExpectedTable],
  actual: [ActualTable],
  snapshot: Snapshot?,
) -> Bool {
  before = snapshot else return have_no_fault(expected, actual, [])
  have_no_fault(expected, actual, before.picks)
    and (every wanted in expected { is_stored(wanted, before.tables) })
    and are_keyed_tables(before.reusing_keys, expected)
}

pub spec fn are_keyed_tables(names: [Text], expected: [ExpectedTable]) -> Bool {
  every name in names {
    any wanted in expected { wanted.name == name and wanted.key is not none }
  }
}

pub spec fn have_no_fault(expected: [ExpectedTable], actual: [ActualTable], picks: [Pick]) -> Bool {
  expected.all_distinct(wanted => wanted.name) and every wanted in expected {
    is_well_formed(wanted)
      and has_known_labels(wanted, expected, picks)
      and is_stored(wanted, actual)
  }
}

pub spec fn is_well_formed(wanted: ExpectedTable) -> Bool {
  wanted.columns.all_distinct(column => column)
    and (every row in wanted.rows { row.size == wanted.columns.size })
    and if wanted.key is some(key) {
      wanted.columns.find(key) is some(c) and has_keys(wanted.rows, c, Cell.null)
    }
}

// Each row has a key in column c, which isn't null and isn't another row's.
pub spec fn has_keys<T: Exact>(rows: [List<T>], c: Int, null: T) -> Bool {
  (every row in rows { 0 <= c < row.size and not identical(row[c], null) })
    and rows.all_distinct(row => row.get(c))
}

pub spec fn has_known_labels(
  wanted: ExpectedTable,
  expected: [ExpectedTable],
  picks: [Pick],
) -> Bool {
  every row in wanted.rows {
    every cell in row {
      if cell is :label(label) {
        tables.is_picked(label, picks) or any home in expected { names_a_row(label, home) }
      }
    }
  }
}

pub spec fn names_a_row(label: Text, home: ExpectedTable) -> Bool {
  home.key is some(key)
    and home.columns.find(key) is some(c)
    and any row in home.rows { row.get(c) is some(:label(name)) and name == label }
}

// Just one actual table has its name, and that one has what it needs.
pub spec fn is_stored(wanted: ExpectedTable, actual: [ActualTable]) -> Bool {
  actual.count(stored => stored.name == wanted.name) == 1
    and actual.find_where(stored => stored.name == wanted.name) is some(at)
    and can_be_read_as(actual[at], wanted)
}

pub spec fn can_be_read_as(stored: ActualTable, wanted: ExpectedTable) -> Bool {
  (every row in stored.rows { row.size == stored.columns.size })
    and (every column in wanted.columns {
      stored.columns.find(column) is some(at) and not stored.columns[at + 1..].has(column)
    })
    and if wanted.key is some(key) {
      stored.columns.find(key) is some(c) and has_keys(stored.rows, c, Value.null)
    }
}

pub proof fn reordered_tables_are_comparable(
  expected: [ExpectedTable],
  actual: [ActualTable],
  snapshot: Snapshot?,
  other_expected: [ExpectedTable],
  other_actual: [ActualTable],
  other_snapshot: Snapshot?,
) {
  require are_comparable(expected, actual, snapshot)
  require tables.is_expected_reordered(expected, other_expected)
  require tables.is_actual_reordered(actual, other_actual)
  require tables.is_snapshot_reordered(snapshot, other_snapshot)
  claim are_comparable(other_expected, other_actual, other_snapshot)

  if snapshot is some(before) and other_snapshot is some(again) {
    reordered_tables_have_no_fault(expected, actual, other_expected, other_actual, before.picks)
    prove every t, other in other_expected { is_stored(other, again.tables) } by {
      reordered_table_is_stored(expected[t], other, before.tables, again.tables)
    }
  }
}

proof fn reordered_tables_have_no_fault(
  expected: [ExpectedTable],
  actual: [ActualTable],
  other_expected: [ExpectedTable],
  other_actual: [ActualTable],
  picks: [Pick],
) {
  require have_no_fault(expected, actual, picks)
  require tables.is_expected_reordered(expected, other_expected)
  require tables.is_actual_reordered(actual, other_actual)
  claim have_no_fault(other_expected, other_actual, picks)

  prove every t, other in other_expected {
    is_well_formed(other)
      and has_known_labels(other, other_expected, picks)
      and is_stored(other, other_actual)
  } by {
    reordered_labels_are_known(expected, other_expected, picks, t)
    reordered_table_is_stored(expected[t], other, actual, other_actual)
  }
}

proof fn reordered_labels_are_known(
  expected: [ExpectedTable],
  others: [ExpectedTable],
  picks: [Pick],
  t: Int,
) {
  require tables.is_expected_reordered(expected, others)
  require 0 <= t < expected.size, has_known_labels(expected[t], expected, picks)
  claim has_known_labels(others[t], others, picks)
}

proof fn reordered_table_is_stored(
  wanted: ExpectedTable,
  other: ExpectedTable,
  actual: [ActualTable],
  others: [ActualTable],
) {
  require wanted.name == other.name, wanted.key == other.key, wanted.columns == other.columns
  require tables.is_actual_reordered(actual, others), is_stored(wanted, actual)
  claim is_stored(other, others)

  found = actual.find_where(stored => stored.name == wanted.name)
  prove others.find_where(stored => stored.name == other.name) == found
  prove others.count(stored => stored.name == other.name)
    == actual.count(stored => stored.name == wanted.name)
}
