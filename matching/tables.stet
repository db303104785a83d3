// The tables that a caller passes in.

import codec
import json

// What a stored cell holds. Values of different cases are never equal, so :int(7) isn't :text("7").
pub type Value = null | bool(Bool) | int(Int) | text(Text) | bytes(List<u8>)

// What an expected cell says: an exact value, or a label that stands for a key nobody knows yet.
pub type Cell = label(Text) | null | bool(Bool) | int(Int) | text(Text) | bytes(List<u8>)

// The rows that a table should hold, each with a cell for each of `columns`. A label in the `key`
// column names its row, and a label in any other column refers to the row of that name.
pub data ExpectedTable {
  name: Text,
  key: Text? = none,
  columns: List<Text>,
  rows: List<List<Cell>>,
}

// The rows that a table does hold. It may have more columns than the expected one, in any order.
pub data ActualTable { name: Text, columns: List<Text>, rows: List<List<Value>> }

// What the tables held before the code ran. Its rows are the old rows.
pub data Snapshot {
  tables: List<ActualTable>,
  picks: List<Pick> = [],
  // The names of the expected tables in which a new row may take the key of a gone one.
  reusing_keys: List<Text> = [],
}

// Fits the old rows of an expected table that have all of `values`, each in the column that's named
// with it. The columns needn't be checked ones, and a label has to come from an earlier pick.
pub data Pick { table_name: Text, values: List<(Text, Cell)>, kind: PickKind }

// A pick gives a label to the one row that it fits, or says that all the rows it fits should be
// gone.
pub type PickKind = label(Text) | gone

pub type Side = expected | actual | snapshot

pub fn picks_of(snapshot: Snapshot?) -> [Pick] {
  if snapshot is some(before) { before.picks } else { [] }
}

pub fn reusing_keys_of(snapshot: Snapshot?) -> [Text] {
  if snapshot is some(before) { before.reusing_keys } else { [] }
}

pub spec fn is_picked(label: Text, picks: [Pick]) -> Bool {
  any pick in picks { pick.kind is :label(name) and name == label }
}

pub fn picked_labels(picks: [Pick]) -> Set<Text> {
  claim every label: Text { result.has(label) == is_picked(label, picks) }

  var labels = Set<Text>()
  for pick in picks {
    if pick.kind is :label(label) { labels.add(label) }
  }

  labels
}

// Returns the exact value that the cell asks for, or none if it's a label.
pub fn Cell.value(self) -> Value? {
  match self {
    :label(_) => none
    :null => :null
    :bool(flag) => :bool(flag)
    :int(number) => :int(number)
    :text(text) => :text(text)
    :bytes(bytes) => :bytes(bytes)
  }
}

// Returns the position of the key among the columns, if the table has a key.
pub fn ExpectedTable.key_column(self) -> Int? { @columns.find(try @key) }

// The two are the same tables, apart from the order of each one's rows.
pub spec fn is_expected_reordered(tables: [ExpectedTable], others: [ExpectedTable]) -> Bool {
  tables.size == others.size and every t, wanted in tables {
    wanted.name == others[t].name
      and wanted.key == others[t].key
      and wanted.columns == others[t].columns
      and is_permutation(wanted.rows, others[t].rows)
  }
}

pub spec fn is_actual_reordered(tables: [ActualTable], others: [ActualTable]) -> Bool {
  tables.size == others.size and every t, stored in tables {
    stored.name == others[t].name
      and stored.columns == others[t].columns
      and is_permutation(stored.rows, others[t].rows)
  }
}

pub spec fn is_snapshot_reordered(snapshot: Snapshot?, other: Snapshot?) -> Bool {
  before = snapshot else return other is none
  other is some(again)
    and is_actual_reordered(before.tables, again.tables)
    and identical(before.picks, again.picks)
    and identical(before.reusing_keys, again.reusing_keys)
}

pub Value is Shown {
  fn text(self) -> Text {
    match self {
      :null => "null"
      :bool(flag) => "{flag}"
      :int(number) => "{number}"
      :text(text) => json.quote(text)
      :bytes(bytes) => "0x{codec.hex(bytes)}"
    }
  }
}

pub Cell is Shown {
  fn text(self) -> Text {
    if self is :label(label) { return "<{label}>" }
    "{@value() else panic("only a label has no value")}"
  }
}
