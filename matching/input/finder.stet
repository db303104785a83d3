// Finds the old rows that a pick fits. A column is indexed when a pick first names it, so that many
// picks don't each read a large table.

import ../checks/rules { Bindings }
import ../tables { ActualTable, Cell, Pick, Value }

// The row has all of the pick's values. `keys` says what its labels stand for.
pub spec fn fits(pick: Pick, columns: [Text], row: [Value], keys: Bindings) -> Bool {
  every (column, cell) in pick.values { holds(columns, row, column, cell, keys) }
}

pub spec fn holds(columns: [Text], row: [Value], column: Text, cell: Cell, keys: Bindings) -> Bool {
  columns.find(column) is some(c)
    and row.get(c) is some(value)
    and rules.stands_for(cell, value, keys)
}

// The rows that have each value in one column.
type Index = Map<Value, List<Int>>

spec fn is_index_of(index: Index, rows: [List<Value>], c: Int) -> Bool {
  every r, row in rows {
    row.get(c) is some(value) and index.get(value) is some(found) and found.has(r)
  }
}

pub type Finder { pub readonly stored: read ActualTable, indexes: Map<Int, Index> = Map() }
  claim every c, index in @indexes { is_index_of(index, @stored.rows, c) }

pub fn Finder.new(stored: ActualTable) -> Finder { Finder { stored } }

pub fn Finder.rows_that_fit(edit self, pick: Pick, keys: Bindings) -> List<Int> {
  require not pick.values.is_empty()
  claim identical(@stored, old @stored)
  claim every r in result {
    0 <= r < @stored.rows.size and fits(pick, @stored.columns, @stored.rows[r], keys)
  }

  claim every r, row in @stored.rows {
    if fits(pick, @stored.columns, row, keys) { result.has(r) }
  }

  for (column, _) in pick.values {
    if @stored.columns.find(column) is some(c) and not @indexes.has(c) {
      @indexes[c] = index_of(@stored.rows, c)
    }
  }

  rarest =
    pick.values.min_by(each => @rows_with(each.0, each.1, keys).size) else panic("it has a value")
  @rows_with(rarest.0, rarest.1, keys)
    .filter(r => has_values(pick, @stored.columns, @stored.rows[r], keys))
}

fn Finder.rows_with(self, column: Text, cell: Cell, keys: Bindings) -> [Int] {
  claim every r, row in @stored.rows {
    if holds(@stored.columns, row, column, cell, keys) { result.has(r) }
  }

  c = @stored.columns.find(column) else return []
  value = rules.value_of(cell, keys) else return []
  if @indexes[c].get(value) is some(rows) { rows } else { [] }
}

fn has_values(pick: Pick, columns: [Text], row: [Value], keys: Bindings) -> Bool {
  claim result == fits(pick, columns, row, keys)

  pick.values.all(((column, cell)) => {
    columns.find(column) is some(c) and rules.confirm_cell(cell, row[c], keys)
  })
}

fn index_of(rows: [List<Value>], c: Int) -> Index {
  claim is_index_of(result, rows, c)

  var index: Index = Map()
  for r, row in rows {
    invariant is_index_of(index, rows[..r], c)

    index.get_or_insert(row[c], []).push(r)
  }

  index
}
