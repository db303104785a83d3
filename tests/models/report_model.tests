// What a partial match should say, worked out from its `rows` and the caller's tables alone.

import unknownkeys {
  Bindings, MissingRow, Miswired, PartialMatch, Place, UnexpectedRow, Value, WrongValue,
}
import ../support/worlds { World }
import ./model { Rows, Stored }

pub fn model_report(world: World, rows: Rows, is_best: Bool) -> PartialMatch {
  stored = model.stored_rows(world)
  keys = model.paired_keys(world.expected, stored, rows)
  var report = PartialMatch { bindings: undisputed(world, stored, rows, keys), rows, is_best }
  for (t, r, c) in model.wrong_cells(world.expected, stored, rows) {
    wanted = world.expected[t]
    place = Place {
      table_name: wanted.name,
      expected_row: r,
      actual_row: rows[t][r] else panic("only a paired row has wrong cells"),
      row_label: model.label_of(wanted, wanted.rows[r]),
      column: wanted.columns[c],
    }

    found = stored[t][place.actual_row][c]
    right = model.fill_in(wanted.rows[r][c], keys)
    if wanted.rows[r][c] is :label(label) {
      found_label = rival(world, stored, rows, label, found)
      report.miswired.push(Miswired { place, label, key: right, found, found_label })
    } else {
      report.wrong_values.push(WrongValue { place, wanted: right else panic("a label"), found })
    }
  }

  for t, wanted in world.expected {
    table_name = wanted.name
    for expected_row, cells in wanted.rows {
      if rows[t][expected_row] is none {
        report.missing_rows.push(MissingRow { table_name, expected_row, cells })
      }
    }

    for actual_row, values in stored[t] {
      if not rows[t].has(actual_row) {
        report.unexpected_rows.push(UnexpectedRow { table_name, actual_row, values })
      }
    }
  }

  report
}

// Returns the label that stands for `found` and whose row has it, in the table that `label` takes
// its key from.
fn rival(world: World, stored: Stored, rows: Rows, label: Str, found: Value) -> Text? {
  t = world.expected.find_where(each => model.labels_of(each).has(label))
    else panic("no such label")
  wanted = world.expected[t]
  partner = try stored[t].find_where(row => row[model.key_at(wanted)] == found)
  other = try model.label_of(wanted, wanted.rows[try rows[t].find(partner)])
  if model.paired_keys(world.expected, stored, rows).get(other) == found { other } else { none }
}

// Leaves out a label whose row in some table doesn't have its key, if another label of that table
// has the same key.
fn undisputed(world: World, stored: Stored, rows: Rows, keys: Bindings) -> Bindings {
  var bindings = copy keys
  for t, wanted in world.expected {
    for r, row in wanted.rows {
      label = model.label_of(wanted, row) else continue
      key = keys.get(label) else continue
      if rows[t][r] is some(partner) and stored[t][partner][model.key_at(wanted)] == key {
        continue
      }

      if model.labels_of(wanted).any(other => other != label and keys.get(other) == key) {
        _ = bindings.swap_remove(label)
      }
    }
  }

  bindings
}
