// Refuses tables that can't be compared. Most of these are slips in a test, which could otherwise
// pass without checking what its author meant.

import ../checks/comparable
import ../tables { ActualTable, Cell, ExpectedTable, Pick, Side, Snapshot, Value }

// A `row` is an index into the rows of the table on that side.
pub type Fault =
  | missing_table
  | missing_snapshot_table
  | repeated_table(Side)
  | missing_column(Side, Text)
  | repeated_column(Side, Text)
  | wrong_width(Side, Int)
  | null_key(Side, Int)
  | repeated_key(Side, Int)
  | undefined_label(Text)
  // These two are for a table that's named as reusing keys.
  | reusing_but_not_expected
  | reusing_but_no_key
  // This has an index into the picks.
  | bad_pick(Int, PickFault)

// The last three are clashes, which may be in another table than the pick's own.
pub type PickFault =
  | no_values
  | unknown_table
  | unknown_column(Text)
  | repeated_column(Text)
  | unknown_label(Text)
  | fits_no_row
  | fits_several(Int)
  | no_key
  | repeated_label(Text)
  | key_has_label(Text)
  | repeated_key(Value)
  | expected_and_gone(Value)

pub data Invalid { table_name: Text, fault: Fault }

pub Invalid is Shown {
  fn text(self) -> Text {
    problem = match @fault {
      :missing_table => "there's no actual table of this name"
      :missing_snapshot_table => "there's no snapshot table of this name"
      :repeated_table(side) => "two {side.name} tables have this name"
      :missing_column(side, column) => "the {side.name} table has no column {column}"
      :repeated_column(side, column) => "the {side.name} table has two columns named {column}"
      :wrong_width(side, row) => "{side.name} row {row} doesn't have one cell for each column"
      :null_key(side, row) => "{side.name} row {row} has a null key"
      :repeated_key(side, row) => "{side.name} row {row} has the same key as an earlier row"
      :undefined_label(label) => "<{label}> isn't in the key column of any expected table"
      :reusing_but_not_expected => "it's named as reusing keys, but isn't an expected table"
      :reusing_but_no_key => "it's named as reusing keys, but has no key"
      :bad_pick(at, fault) => "pick {at} {fault}"
    }

    "{@table_name}: {problem}"
  }
}

pub PickFault is Shown {
  fn text(self) -> Text {
    match self {
      :no_values => "has no values"
      :unknown_table => "is for a table that isn't expected"
      :unknown_column(column) => "names {column}, which isn't a column of the snapshot table"
      :repeated_column(column) => "names {column}, which the snapshot table has twice"
      :unknown_label(label) => "has <{label}>, which no earlier pick gives"
      :fits_no_row => "fits no old row"
      :fits_several(count) => "gives a label to one row, but {count} rows fit"
      :no_key => "gives a label, but the table has no key"
      :repeated_label(label) => "gives <{label}>, which an earlier pick gave"
      :key_has_label(label) => "gives another label the same key as <{label}>"
      :repeated_key(key) => "gives two expected rows the key {key}"
      :expected_and_gone(key) => "makes the row with key {key} both expected and gone"
    }
  }
}

// An expected table's actual rows, with just the expected columns, in their order.
pub spec fn checked_rows(wanted: ExpectedTable, actual: [ActualTable]) -> [List<Value>] {
  at = actual.find_where(each => each.name == wanted.name) else return []
  actual[at].rows.map(row => checked_cells(row, actual[at].columns, wanted.columns))
}

pub spec fn checked_cells(row: [Value], stored: [Text], wanted: [Text]) -> List<Value> {
  wanted.map(column => if stored.find(column) is some(at) and at < row.size {
    row[at]
  } else {
    Value.null
  })
}

// Returns a table's rows with just these columns, which it has to have.
pub fn cut_down(stored: ActualTable, columns: [Text]) -> List<List<Value>> {
  claim identical(result, stored.rows.map(row => checked_cells(row, stored.columns, columns)))

  positions = columns.map(column => stored.columns.find(column) else panic("it was validated"))
  stored.rows.map(row => positions.map(at => row[at]))
}

// Refuses all but a bad pick, and returns each expected table's `checked_rows`.
pub fn validate(
  expected: [ExpectedTable],
  actual: [ActualTable],
  snapshot: Snapshot? = none,
) -> List<List<List<Value>>> {
  claim succeeds == comparable.are_comparable(expected, actual, snapshot)
  claim if succeeds {
    result.size == expected.size
      and every t, wanted in expected { identical(result[t], checked_rows(wanted, actual)) }
  }

  rows = validate_tables(expected, actual, tables.picks_of(snapshot))
  if snapshot is some(before) {
    validate_snapshot(expected, before.tables)
    validate_reuse(expected, before.reusing_keys)
  }

  rows
}

fn validate_tables(
  expected: [ExpectedTable],
  actual: [ActualTable],
  picks: [Pick],
) -> List<List<List<Value>>> {
  claim if succeeds {
    result.size == expected.size
      and every t, wanted in expected { identical(result[t], checked_rows(wanted, actual)) }
  }

  claim succeeds == comparable.have_no_fault(expected, actual, picks)

  var names = Set<Text>(), labels = tables.picked_labels(picks)
  for t, wanted in expected {
    invariant every name: Text {
      names.has(name) == any i in 0..t { expected[i].name == name }
    }

    invariant expected[..t].all_distinct(each => each.name)
    invariant every i in 0..t { comparable.is_well_formed(expected[i]) }
    invariant every label: Text {
      labels.has(label)
        == (tables.is_picked(label, picks)
          or any i in 0..t { comparable.names_a_row(label, expected[i]) })
    }

    if not names.add(wanted.name) { refuse(wanted, :repeated_table(:expected)) }
    check_expected(wanted)
    add_labels(wanted, edit labels)
  }

  for wanted in expected { check_labels(wanted, labels) }
  expected.map(wanted => stored_rows(wanted, actual, :actual))
}

// The expected tables have to be valid.
fn validate_snapshot(expected: [ExpectedTable], old_tables: [ActualTable]) {
  claim if expected.all(wanted => comparable.is_well_formed(wanted)) {
    succeeds == every wanted in expected { comparable.is_stored(wanted, old_tables) }
  }

  for wanted in expected { _ = stored_rows(wanted, old_tables, :snapshot) }
}

// The expected tables have to be valid.
fn validate_reuse(expected: [ExpectedTable], reusing_keys: [Text]) {
  claim if expected.all_distinct(wanted => wanted.name) {
    succeeds == comparable.are_keyed_tables(reusing_keys, expected)
  }

  for name in reusing_keys {
    wanted = expected.first_where(each => each.name == name)
      else fail Invalid { table_name: name, fault: :reusing_but_not_expected }
    if wanted.key is none { refuse(wanted, :reusing_but_no_key) }
  }
}

pub fn add_labels(wanted: ExpectedTable, edit labels: Set<Text>) {
  claim every label: Text {
    labels.has(label) == ((old labels).has(label) or comparable.names_a_row(label, wanted))
  }

  key = wanted.key_column() else return
  for row in wanted.rows {
    if row[key] is :label(label) { labels.add(label) }
  }
}

fn check_labels(wanted: ExpectedTable, labels: Set<Text>) {
  claim succeeds == every row in wanted.rows {
    every cell in row { cell is not :label(label) or labels.has(label) }
  }

  for row in wanted.rows {
    for cell in row {
      if cell is :label(label) and not labels.has(label) { refuse(wanted, :undefined_label(label)) }
    }
  }
}

fn check_expected(wanted: ExpectedTable) {
  claim succeeds == comparable.is_well_formed(wanted)

  var columns = Set<Text>()
  for c, column in wanted.columns {
    invariant every name: Text { columns.has(name) == wanted.columns[..c].has(name) }

    if not columns.add(column) { refuse(wanted, :repeated_column(:expected, column)) }
  }

  if wanted.key is some(key) and not columns.has(key) {
    refuse(wanted, :missing_column(:expected, key))
  }

  if wanted.rows.find_where(row => row.size != wanted.columns.size) is some(row) {
    refuse(wanted, :wrong_width(:expected, row))
  }

  check_keys(wanted, :expected, wanted.rows, Cell.null)
}

fn stored_rows(wanted: ExpectedTable, actual: [ActualTable], side: Side) -> List<List<Value>> {
  claim if succeeds { identical(result, checked_rows(wanted, actual)) }
  claim if comparable.is_well_formed(wanted) { succeeds == comparable.is_stored(wanted, actual) }

  stored = actual.first_where(each => each.name == wanted.name)
    else refuse(wanted, if side is :snapshot { :missing_snapshot_table } else { :missing_table })
  if actual.count(each => each.name == wanted.name) > 1 { refuse(wanted, :repeated_table(side)) }
  if stored.rows.find_where(row => row.size != stored.columns.size) is some(row) {
    refuse(wanted, :wrong_width(side, row))
  }

  for column in wanted.columns {
    at = stored.columns.find(column) else refuse(wanted, :missing_column(side, column))
    if stored.columns[at + 1..].has(column) { refuse(wanted, :repeated_column(side, column)) }
  }

  rows = cut_down(stored, wanted.columns)
  check_keys(wanted, side, rows, Value.null)
  rows
}

// A key has to identify one row, and a null one would make every empty reference look filled.
fn check_keys<T: Key + Copy + Owned>(wanted: ExpectedTable, side: Side, rows: [List<T>], null: T) {
  claim succeeds == (wanted.key_column() is not some(c) or comparable.has_keys(rows, c, null))

  key = wanted.key_column() else return
  var keys = Set<T>()
  for at, row in rows {
    if row[key] == null { refuse(wanted, :null_key(side, at)) }
    if not keys.add(row[key]) { refuse(wanted, :repeated_key(side, at)) }
  }
}

fn refuse(wanted: ExpectedTable, take fault: Fault) -> never {
  fail Invalid { table_name: wanted.name, fault }
}
