// Which pairings a snapshot allows, and what a partial match should then say.

import unknownkeys { Bindings, ChangedCell, LostRow, PartialMatch, Value }
import ../support/lists { indexes }
import ./history_model { History }
import ./model { Rows, key_at }
import ./report_model { model_report }

// Returns the actual row that has a key.
fn row_with_key(history: History, t: Int, key: Value) -> Int? {
  c = key_at(history.world.expected[t])
  model.stored_rows(history.world)[t].find_where(row => row[c] == key)
}

// Returns each old row that should stay, with the actual row that it accounts for. Any of several
// equal rows may be the one that's lost, so those in `lost` get their turn last.
fn successors(history: History, t: Int, lost: [LostRow] = []) -> List<(Int, Int?)> {
  wanted = history.world.expected[t]
  stored = model.stored_rows(history.world)[t]
  var found = List<(Int, Int?)>()
  lost_here = lost.filter(row => row.table_name == wanted.name).map(row => row.old_row)
  for r in history.staying(t).sorted_by(each => Int(lost_here.has(each))) {
    was = history.old_rows()[t][r]
    found.push(
      (
        r,
        if wanted.key is none {
          indexes(stored.size)
            .filter(at => stored[at] == was and found.all(each => each.1 != at))
            .min()
        } else {
          row_with_key(history, t, was[key_at(wanted)])
        },
      )
    )
  }

  found.sorted_by(each => each.0)
}

// Returns the ways to pair a table's rows that the rules allow.
pub fn allowed_pairings(history: History, t: Int) -> List<List<Int?>> {
  wanted = history.world.expected[t]
  var old_keys = List<Value>(), taken = successors(history, t).map(each => each.1)
  if wanted.key is not none {
    old_keys = history.old_rows()[t].map(row => copy row[key_at(wanted)])
    old_keys.retain(key => not history.given_up_keys(t).has(key))
    taken = old_keys.map(key => row_with_key(history, t, key))
  }

  all = indexes(model.stored_rows(history.world)[t].size).map(at => some(at))
  var pairings: List<List<Int?>> = [[]]
  for r in 0..wanted.rows.size {
    options: List<Int?> = if history.known_key(t, r) is some(key) and old_keys.has(key) {
      [row_with_key(history, t, key)]
    } else {
      all.filter(at => not taken.has(at)) + [none]
    }

    pairings = pairings.flat_map(start => {
      options.filter(at => at is none or not start.has(at)).map(at => start + [at])
    })
  }

  pairings
}

// Adds the rows of the tables that `with_picked_tables` puts first.
pub fn with_picked_rows(history: History, rows: Rows) -> Rows {
  List.filled(history.picked_keys().size, [some(0)].list()) + rows
}

// Returns the label of the table that `label` comes from that stands for `found`.
fn rival(history: History, rows: Rows, keys: Bindings, label: Text, found: Value) -> Text? {
  expected = history.world.expected
  t = if history.snapshot.picks.first_where(pick => pick.kind == :label(label)) is some(pick) {
    expected.find_where(wanted => wanted.name == pick.table_name) else panic("no such table")
  } else {
    expected.find_where(wanted => model.labels_of(wanted).has(label)) else panic("no such label")
  }

  for other in history.labels_of(t) {
    if history.picked_keys().get(other) == found { return other }
  }

  r = try rows[t].find(try row_with_key(history, t, found))
  other = try model.label_of(expected[t], expected[t].rows[r])
  if keys.get(other) == found { other } else { none }
}

// What a partial match should say, worked out from its `rows` and the caller's tables alone.
pub fn history_report(
  history: History,
  rows: Rows,
  lost: [LostRow],
  is_best: Bool,
) -> PartialMatch {
  world = history.with_picked_tables()
  all_rows = with_picked_rows(history, rows)
  keys = model.paired_keys(world.expected, model.stored_rows(world), all_rows)
  var report = PartialMatch { ..model_report(world, all_rows, is_best), rows }
  for edit each in report.miswired {
    each.found_label = rival(history, rows, keys, each.label, each.found)
  }

  picked = history.picked_keys()
  for t, wanted in history.world.expected {
    labels = history.labels_of(t)
    report.bindings.retain((label, key) => {
      not (labels.has(label) and labels.any(other => picked.get(other) == key))
    })

    table_name = wanted.name
    for edit row in report.unexpected_rows {
      if row.table_name == table_name and wanted.key is not none {
        row.key_kept_by = history.keeper_of(t, row.values[key_at(wanted)])
      }
    }

    for (old_row, successor) in successors(history, t, lost) {
      values = history.old_rows()[t][old_row]
      actual_row = successor else {
        report.lost_rows.push(LostRow { table_name, old_row, values })
        continue
      }

      report.unexpected_rows.retain(
        row => row.table_name != table_name or row.actual_row != actual_row
      )
      for c, found in model.stored_rows(history.world)[t][actual_row] {
        if found == values[c] { continue }
        column = wanted.columns[c]
        report.changed_cells.push(ChangedCell {
          table_name,
          old_row,
          actual_row,
          column,
          was: values[c],
          found,
        })
      }
    }
  }

  for label, key in picked { report.bindings[label] = key }
  report
}
