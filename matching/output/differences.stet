// What a caller is told about a mismatch. Rows are given by their indexes in the caller's tables.

import ../checks/rules { Bindings }
import ../tables { Cell, Value }

// The closest pairing that was found, and all that's wrong with it.
pub data PartialMatch {
  // The labels of the picks, and those whose rows were found.
  bindings: Bindings,
  // As in a Match, but none for a missing row.
  rows: List<List<Int?>>,
  miswired: List<Miswired> = [],
  wrong_values: List<WrongValue> = [],
  missing_rows: List<MissingRow> = [],
  unexpected_rows: List<UnexpectedRow> = [],
  changed_cells: List<ChangedCell> = [],
  lost_rows: List<LostRow> = [],
  // False if the budget wasn't enough to rule out every better pairing.
  is_best: Bool,
}

// A cell of a paired row. `row_label` is the label in the expected row's key column.
pub data Place {
  table_name: Text,
  expected_row: Int,
  actual_row: Int,
  row_label: Text?,
  column: Text,
}

// A cell that should refer to `label`, and holds `found`. `key` is what it should hold, or none if
// the label's row is missing and no pick gave it a key. `found_label` names the row of that table
// whose key `found` is, provided that its label stands for that key.
pub data Miswired { place: Place, label: Text, key: Value?, found: Value, found_label: Text? }

pub data WrongValue { place: Place, wanted: Value, found: Value }

pub data MissingRow { table_name: Text, expected_row: Int, cells: List<Cell> }

// `values` has just the columns that were checked. In a table that reuses keys, `key_kept_by` is
// the label of the gone row whose key this has, since that label is why no new row could have it.
pub data UnexpectedRow {
  table_name: Text,
  actual_row: Int,
  values: List<Value>,
  key_kept_by: Text? = none,
}

// A cell of an old row that should have stayed as it was.
pub data ChangedCell {
  table_name: Text,
  old_row: Int,
  actual_row: Int,
  column: Text,
  was: Value,
  found: Value,
}

// An old row that should have stayed. `values` has just the columns that were checked.
pub data LostRow { table_name: Text, old_row: Int, values: List<Value> }

pub fn shows_a_difference(partial: PartialMatch) -> Bool {
  partial.miswired.size > 0
    or partial.wrong_values.size > 0
    or partial.missing_rows.size > 0
    or partial.unexpected_rows.size > 0
    or partial.changed_cells.size > 0
    or partial.lost_rows.size > 0
}

pub PartialMatch is Shown {
  fn text(self) -> Text {
    var lines = @miswired.map(each => "{each}")
    for each in @wrong_values { lines.push("{each}") }
    for each in @missing_rows { lines.push("{each}") }
    for each in @unexpected_rows { lines.push("{each}") }
    for each in @changed_cells { lines.push("{each}") }
    for each in @lost_rows { lines.push("{each}") }
    if not @is_best {
      lines.push("There's no match, but a larger budget may find a closer one.")
    }

    lines.join("\n")
  }
}

pub Place is Shown {
  fn text(self) -> Text {
    row = if @row_label is some(label) { "<{label}>" } else { "row {@expected_row}" }
    "{@table_name} {row} (actual row {@actual_row}): {@column}"
  }
}

pub Miswired is Shown {
  fn text(self) -> Text {
    wanted = if @key is some(key) { "<{@label}> = {key}" } else { "<{@label}>, which is missing" }
    found = if @found_label is some(label) { "<{label}> = {@found}" } else { "{@found}" }
    "{@place} should refer to {wanted}, but is {found}"
  }
}

pub WrongValue is Shown {
  fn text(self) -> Text { "{@place} should be {@wanted}, but is {@found}" }
}

pub MissingRow is Shown {
  fn text(self) -> Text {
    "{@table_name}: expected row {@expected_row} is missing: {@cells}"
  }
}

pub UnexpectedRow is Shown {
  fn text(self) -> Text {
    line = "{@table_name}: actual row {@actual_row} wasn't expected: {@values}"
    label = @key_kept_by else return line
    "{line} (its key is kept by <{label}>, which is gone)"
  }
}

pub ChangedCell is Shown {
  fn text(self) -> Text {
    row = "{@table_name} old row {@old_row} (actual row {@actual_row})"
    "{row}: {@column} was {@was}, but is {@found}"
  }
}

pub LostRow is Shown {
  fn text(self) -> Text { "{@table_name}: old row {@old_row} is lost: {@values}" }
}
