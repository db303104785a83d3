// What the picks say about any bindings, in a match or a partial one, and a check of that. It reads
// the caller's own tables.

import ../input/finder { Finder, fits }
import ../input/validation
import ../tables { ActualTable, ExpectedTable, Pick, Snapshot, Value }
import ./comparable { names_a_row }
import ./rules { Bindings }

pub spec fn bindings_follow_picks(
  expected: [ExpectedTable],
  snapshot: Snapshot,
  bindings: Bindings,
) -> Bool {
  every wanted in expected {
    snapshot.tables.find_where(each => each.name == wanted.name) is some(at)
      and picks_are_bound(wanted, snapshot.tables[at], snapshot.picks, bindings)
      and all_labels_are_apart(wanted, snapshot.picks, bindings)
  }
}

pub spec fn picks_are_bound(
  wanted: ExpectedTable,
  before: ActualTable,
  picks: [Pick],
  bindings: Bindings,
) -> Bool {
  every pick in picks {
    if pick.table_name == wanted.name and pick.kind is :label(label) {
      wanted.key is some(key)
        and before.columns.find(key) is some(c)
        and bindings.get(label) is some(bound)
        and picks_the_key(pick, before, c, bound, bindings)
    }
  }
}

// The pick fits a row, and fits none that doesn't have this key in column c.
pub spec fn picks_the_key(
  pick: Pick,
  before: ActualTable,
  c: Int,
  key: Value,
  bindings: Bindings,
) -> Bool {
  (any row in before.rows { fits(pick, before.columns, row, bindings) })
    and every row in before.rows {
      if fits(pick, before.columns, row, bindings) { row.get(c) == key }
    }
}

// No two of a table's labels have the same key, counting those that are picked in it.
pub spec fn all_labels_are_apart(wanted: ExpectedTable, picks: [Pick], bindings: Bindings) -> Bool {
  every a, key in bindings {
    every b, other in bindings {
      if a != b and is_label_of(a, wanted, picks) and is_label_of(b, wanted, picks) { key != other }
    }
  }
}

pub spec fn is_label_of(label: Text, wanted: ExpectedTable, picks: [Pick]) -> Bool {
  names_a_row(label, wanted) or any pick in picks {
    pick.table_name == wanted.name and pick.kind is :label(name) and name == label
  }
}

pub fn confirm_picks(expected: [ExpectedTable], snapshot: Snapshot, bindings: Bindings) -> Bool {
  claim if result { bindings_follow_picks(expected, snapshot, bindings) }

  for wanted in expected {
    at = snapshot.tables.find_where(each => each.name == wanted.name) else return false
    if not confirm_bound(wanted, snapshot.tables[at], snapshot.picks, bindings) { return false }
    if not confirm_apart(wanted, snapshot.picks, bindings) { return false }
  }

  true
}

fn confirm_bound(
  wanted: ExpectedTable,
  before: ActualTable,
  picks: [Pick],
  bindings: Bindings,
) -> Bool {
  claim if result { picks_are_bound(wanted, before, picks, bindings) }

  var old_rows = Finder(before)
  for pick in picks {
    if pick.table_name == wanted.name and pick.kind is :label(label) {
      c = before.columns.find(wanted.key else return false) else return false
      key = bindings.get(label) else return false
      rows = old_rows.rows_that_fit(pick, bindings)
      if rows.size != 1 or before.rows[rows[0]][c] != key { return false }
    }
  }

  true
}

fn confirm_apart(wanted: ExpectedTable, picks: [Pick], bindings: Bindings) -> Bool {
  claim if result { all_labels_are_apart(wanted, picks, bindings) }

  labels = labels_of(wanted, picks)
  var holders = Map<Value, Text>()
  for label in labels { holders[bindings.get(label) else continue] = label }
  labels.all(label => bindings.get(label) is not some(key) or holders.get(key) == label)
}

fn labels_of(wanted: ExpectedTable, picks: [Pick]) -> Set<Text> {
  claim every label: Text { result.has(label) == is_label_of(label, wanted, picks) }

  var labels = tables.picked_labels(picks.filter(pick => pick.table_name == wanted.name))
  validation.add_labels(wanted, edit labels)
  labels
}
