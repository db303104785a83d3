// What it means for tables to match, and a check of a proposed match against that meaning. The
// check reads the caller's own tables, so it doesn't depend on anything that the search works out.

import ../tables { ActualTable, Cell, ExpectedTable, Value }

// The key that each label stands for. There's one map for all tables, so a label can't mean one
// key here and another there.
pub type Bindings = Map<Text, Value>

// Row r of expected table t is row `rows[t][r]` of the actual table of the same name.
pub data Match { bindings: Bindings, rows: List<List<Int>> }

pub spec fn is_match(expected: [ExpectedTable], actual: [ActualTable], found: Match) -> Bool {
  found.rows.size == expected.size and every t, wanted in expected {
    any stored in actual { table_fits(wanted, stored, found.rows[t], found.bindings) }
  }
}

// The expected rows are the stored rows, one for one.
pub spec fn table_fits(
  wanted: ExpectedTable,
  stored: ActualTable,
  partners: [Int],
  bindings: Bindings,
) -> Bool {
  wanted.name == stored.name
    and wanted.rows.size == stored.rows.size
    and partners.size == wanted.rows.size
    and (every r, partner in partners {
      0 <= partner < stored.rows.size and not partners[..r].has(partner)
    })
    and every c, name in wanted.columns {
      any s in 0..stored.columns.size {
        stored.columns[s] == name and column_fits(wanted, c, stored, s, partners, bindings)
      }
    }
}

pub spec fn column_fits(
  wanted: ExpectedTable,
  c: Int,
  stored: ActualTable,
  s: Int,
  partners: [Int],
  bindings: Bindings,
) -> Bool {
  every r, partner in partners {
    wanted.rows.get(r) is some(cells)
      and cells.get(c) is some(cell)
      and stored.rows.get(partner) is some(values)
      and values.get(s) is some(value)
      and stands_for(cell, value, bindings)
  }
}

pub spec fn stands_for(cell: Cell, value: Value, bindings: Bindings) -> Bool {
  match cell {
    :label(label) => bindings.get(label) is some(key) and key == value
    :null => value is :null
    :bool(wanted) => value is :bool(found) and found == wanted
    :int(wanted) => value is :int(found) and found == wanted
    :text(wanted) => value is :text(found) and found == wanted
    :bytes(wanted) => value is :bytes(found) and found == wanted
  }
}

// No two labels in a table's key column are bound to the same key.
pub spec fn labels_are_apart(expected: [ExpectedTable], bindings: Bindings) -> Bool {
  every wanted in expected {
    if wanted.key is some(key) and wanted.columns.find(key) is some(c) {
      keys_differ(wanted.rows, c, bindings)
    }
  }
}

pub spec fn keys_differ(rows: [List<Cell>], c: Int, bindings: Bindings) -> Bool {
  every r in 0..rows.size {
    every earlier in 0..r {
      if rows[r].get(c) is some(:label(a)) and rows[earlier].get(c) is some(:label(b)) {
        not bindings.has(a) or bindings.get(a) != bindings.get(b)
      }
    }
  }
}

pub fn confirm_match(expected: [ExpectedTable], actual: [ActualTable], found: Match) -> Bool {
  claim if result { is_match(expected, actual, found) }

  if found.rows.size != expected.size { return false }
  for t, wanted in expected {
    at = actual.find_where(each => each.name == wanted.name) else return false
    if not confirm_table(wanted, actual[at], found.rows[t], found.bindings) { return false }
  }

  true
}

fn confirm_table(
  wanted: ExpectedTable,
  stored: ActualTable,
  partners: [Int],
  bindings: Bindings,
) -> Bool {
  claim if result { table_fits(wanted, stored, partners, bindings) }

  if wanted.name != stored.name { return false }
  if wanted.rows.size != stored.rows.size or partners.size != wanted.rows.size { return false }
  if not are_distinct_rows(partners, partners.size) { return false }
  for c, name in wanted.columns {
    s = stored.columns.find(name) else return false
    if not confirm_column(wanted, c, stored, s, partners, bindings) { return false }
  }

  true
}

pub fn are_distinct_rows(partners: [Int], row_count: Size) -> Bool {
  claim if result {
    every r, partner in partners { 0 <= partner < row_count and not partners[..r].has(partner) }
  }

  var is_taken = List.filled(row_count, false)
  for partner in partners {
    if not (0 <= partner < row_count) or is_taken[partner] { return false }
    is_taken[partner] = true
  }

  true
}

fn confirm_column(
  wanted: ExpectedTable,
  c: Int,
  stored: ActualTable,
  s: Int,
  partners: [Int],
  bindings: Bindings,
) -> Bool {
  claim if result { column_fits(wanted, c, stored, s, partners, bindings) }

  for r, partner in partners {
    cell = wanted.rows.get(r)?.get(c) else return false
    value = stored.rows.get(partner)?.get(s) else return false
    if not confirm_cell(cell, value, bindings) { return false }
  }

  true
}

pub fn confirm_cell(cell: Cell, value: Value, bindings: Bindings) -> Bool {
  claim result == stands_for(cell, value, bindings)

  if cell is :label(label) { bindings.get(label) == value } else { cell.value() == value }
}

// Returns what a cell stands for, or none if it's a label that isn't bound.
pub fn value_of(cell: Cell, bindings: Bindings) -> Value? {
  if cell is :label(label) { copy try bindings.get(label) } else { cell.value() }
}

pub fn confirm_labels_apart(expected: [ExpectedTable], bindings: Bindings) -> Bool {
  claim if result { labels_are_apart(expected, bindings) }

  expected.all(
    wanted => wanted.key_column() is not some(c) or confirm_keys(wanted.rows, c, bindings)
  )
}

fn confirm_keys(rows: [List<Cell>], c: Int, bindings: Bindings) -> Bool {
  claim if result { keys_differ(rows, c, bindings) }

  var keys = Set<Value>()
  for r, row in rows {
    invariant every i in 0..r {
      if rows[i].get(c) is some(:label(label)) and bindings.get(label) is some(key) {
        keys.has(key)
      }
    }

    if row.get(c) is some(:label(label)) and bindings.get(label) is some(key) {
      if not keys.add(key) { return false }
    }
  }

  true
}
