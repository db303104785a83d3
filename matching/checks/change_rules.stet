// What it means for tables to match when there's a snapshot, and a check of a proposed match
// against that meaning. It reads the caller's own tables.

import ../input/finder { Finder, fits }
import ../input/validation { checked_cells, checked_rows, cut_down }
import ../tables { ActualTable, ExpectedTable, Pick, Snapshot, Value, is_picked }
import ./rules { Bindings, Match, stands_for }

pub spec fn is_match_since(
  snapshot: Snapshot,
  expected: [ExpectedTable],
  actual: [ActualTable],
  found: Match,
) -> Bool {
  found.rows.size == expected.size and every t, wanted in expected {
    snapshot.tables.find_where(each => each.name == wanted.name) is some(at)
      and table_follows(
        wanted,
        snapshot.tables[at],
        snapshot.picks,
        snapshot.reusing_keys.has(wanted.name),
        checked_rows(wanted, actual),
        found.rows[t],
        found.bindings,
      )
  }
}

// The stored rows are exactly the expected ones and the old ones that should stay. An expected row
// only has the key of a row that isn't gone if that's spelled out or picked. It only has that of a
// gone row if it's new, and its table reuses keys.
pub spec fn table_follows(
  wanted: ExpectedTable,
  before: ActualTable,
  picks: [Pick],
  reuses_keys: Bool,
  stored: [List<Value>],
  partners: [Int],
  bindings: Bindings,
) -> Bool {
  staying = staying_rows(before.rows, before, wanted, picks, bindings)
  are_stored_as(wanted, stored, partners, bindings)
    and is_permutation(stored, partners.map(at => stored.get(at) else []) + staying)
    and every row in before.rows {
      if key_in(row, before.columns, wanted) is some(key) {
        if has_new_key(wanted, key, picks, bindings) {
          reuses_keys and is_gone(row, before, picks, bindings)
        } else {
          not (has_key(wanted, key, bindings) and is_gone(row, before, picks, bindings))
        }
      }
    }
}

// The checked cells of those of `rows` that should stay.
pub spec fn staying_rows(
  rows: [List<Value>],
  before: ActualTable,
  wanted: ExpectedTable,
  picks: [Pick],
  bindings: Bindings,
) -> [List<Value>] {
  staying = rows.filter(row => should_stay(row, before, wanted, picks, bindings))
  staying.map(row => checked_cells(row, before.columns, wanted.columns))
}

pub spec fn should_stay(
  row: [Value],
  before: ActualTable,
  wanted: ExpectedTable,
  picks: [Pick],
  bindings: Bindings,
) -> Bool {
  not is_gone(row, before, picks, bindings)
    and not (key_in(row, before.columns, wanted) is some(key) and has_key(wanted, key, bindings))
}

// Each expected row is what a stored row of its own holds.
pub spec fn are_stored_as(
  wanted: ExpectedTable,
  stored: [List<Value>],
  partners: [Int],
  bindings: Bindings,
) -> Bool {
  partners.size == wanted.rows.size and every r, partner in partners {
    0 <= partner < stored.size
      and not partners[..r].has(partner)
      and every c, cell in wanted.rows[r] {
        stored[partner].get(c) is some(value) and stands_for(cell, value, bindings)
      }
  }
}

pub spec fn is_gone(row: [Value], before: ActualTable, picks: [Pick], bindings: Bindings) -> Bool {
  any pick in picks {
    pick.table_name == before.name
      and pick.kind is :gone
      and fits(pick, before.columns, row, bindings)
  }
}

// Some expected row has this key.
pub spec fn has_key(wanted: ExpectedTable, key: Value, bindings: Bindings) -> Bool {
  any cells in wanted.rows {
    key_in(cells, wanted.columns, wanted) is some(cell) and stands_for(cell, key, bindings)
  }
}

// One has it through a label that no pick gave.
pub spec fn has_new_key(
  wanted: ExpectedTable,
  key: Value,
  picks: [Pick],
  bindings: Bindings,
) -> Bool {
  any cells in wanted.rows {
    key_in(cells, wanted.columns, wanted) is some(:label(label))
      and not is_picked(label, picks)
      and bindings.get(label) == key
  }
}

pub spec fn key_in<T: Exact>(row: [T], columns: [Text], wanted: ExpectedTable) -> T? {
  row.get(try columns.find(try wanted.key))
}

pub fn confirm_match_since(
  snapshot: Snapshot,
  expected: [ExpectedTable],
  actual: [ActualTable],
  found: Match,
) -> Bool {
  claim if result { is_match_since(snapshot, expected, actual, found) }

  if found.rows.size != expected.size { return false }
  for t, wanted in expected {
    at = snapshot.tables.find_where(each => each.name == wanted.name) else return false
    now = actual.find_where(each => each.name == wanted.name) else return false
    if is_ragged(wanted.rows, wanted.columns) or is_ragged(actual[now].rows, actual[now].columns) {
      return false
    }

    stored = cut_down(actual[now], wanted.columns)
    prove identical(stored, checked_rows(wanted, actual))
    if not confirm_table(
      wanted,
      snapshot.tables[at],
      snapshot.picks,
      snapshot.reusing_keys.has(wanted.name),
      stored,
      found.rows[t],
      found.bindings,
    ) {
      return false
    }
  }

  true
}

fn is_ragged<T: Owned>(rows: [List<T>], columns: [Text]) -> Bool {
  rows.any(row => row.size != columns.size)
}

fn confirm_table(
  wanted: ExpectedTable,
  before: ActualTable,
  picks: [Pick],
  reuses_keys: Bool,
  stored: [List<Value>],
  partners: [Int],
  bindings: Bindings,
) -> Bool {
  claim if result {
    table_follows(wanted, before, picks, reuses_keys, stored, partners, bindings)
  }

  if not confirm_rows(wanted, stored, partners, bindings) { return false }
  gone = gone_rows(before, picks, bindings)
  keys = expected_keys(wanted, bindings)
  new_keys = unpicked_keys(wanted, picks, bindings)
  c = if wanted.key is some(name) { before.columns.find(name) } else { none }
  var staying = List<List<Value>>()
  for r, checked in take cut_down(before, wanted.columns) {
    invariant identical(staying, staying_rows(before.rows[..r], before, wanted, picks, bindings))

    is_taken = c is some(at) and new_keys.has(before.rows[r][at])
    if is_taken and not (reuses_keys and gone[r]) { return false }
    is_expected = c is some(at) and keys.has(before.rows[r][at])
    if is_expected and gone[r] and not is_taken { return false }
    if not is_expected and not gone[r] { staying.push(checked) }
  }

  are_same_rows(stored, partners.map(at => stored[at]) + staying)
}

fn confirm_rows(
  wanted: ExpectedTable,
  stored: [List<Value>],
  partners: [Int],
  bindings: Bindings,
) -> Bool {
  claim if result { are_stored_as(wanted, stored, partners, bindings) }

  if partners.size != wanted.rows.size or not rules.are_distinct_rows(partners, stored.size) {
    return false
  }

  for r, partner in partners {
    for c, cell in wanted.rows[r] {
      if not rules.confirm_cell(cell, stored[partner][c], bindings) { return false }
    }
  }

  true
}

fn gone_rows(before: ActualTable, picks: [Pick], bindings: Bindings) -> List<Bool> {
  claim result.size == before.rows.size
  claim every r, row in before.rows { result[r] == is_gone(row, before, picks, bindings) }

  var old_rows = Finder(before), gone = List.filled(before.rows.size, false)
  for at, pick in picks {
    invariant every r, row in before.rows { gone[r] == is_gone(row, before, picks[..at], bindings) }

    if pick.table_name == before.name and pick.kind is :gone {
      mark_all(edit gone, old_rows.rows_that_fit(pick, bindings))
    }
  }

  gone
}

fn mark_all(edit flags: [Bool], rows: [Int]) {
  claim every r, flag in flags { flag == ((old flags)[r] or rows.has(r)) }

  for r in rows { flags[r] = true }
}

fn expected_keys(wanted: ExpectedTable, bindings: Bindings) -> Set<Value> {
  claim every key: Value { result.has(key) == has_key(wanted, key, bindings) }

  var keys = Set<Value>()
  c = wanted.key_column() else return keys
  for cells in wanted.rows {
    if rules.value_of(cells[c], bindings) is some(key) { keys.add(key) }
  }

  keys
}

fn unpicked_keys(wanted: ExpectedTable, picks: [Pick], bindings: Bindings) -> Set<Value> {
  claim every key: Value { result.has(key) == has_new_key(wanted, key, picks, bindings) }

  var keys = Set<Value>()
  c = wanted.key_column() else return keys
  picked = tables.picked_labels(picks)
  for cells in wanted.rows {
    if cells[c] is :label(label) and not picked.has(label) and bindings.get(label) is some(key) {
      keys.add(key)
    }
  }

  keys
}

fn are_same_rows(rows: [List<Value>], others: [List<Value>]) -> Bool {
  claim if result { is_permutation(rows, others) }

  count_rows(rows) == count_rows(others)
}

fn count_rows(rows: [List<Value>]) -> Map<List<Value>, Int> {
  claim every row: List<Value> { (result.get(row) else 0) == rows.count_of(row) }

  var counts = Map<List<Value>, Int>()
  for row in rows { counts.increment(row) }

  counts
}
