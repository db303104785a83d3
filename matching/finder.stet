// Finds the old rows that a pick fits. A column is indexed when a pick first names it, so that many
// picks don't each read a large table.

import ./rules { Bindings }
import ./tables { ActualTable, Pick, Value }

// The row has all of the pick's values. `keys` says what its labels stand for.
pub spec fn fits(pick: Pick, columns: [Text], row: [Value], keys: Bindings) -> Bool {
  every (column, cell) in pick.values {
    columns.find(column) is some(c)
      and row.get(c) is some(value)
      and rules.stands_for(cell, value, keys)
  }
}

// The rows that have each value in one column.
type Index = Map<Value, List<Int>>

pub type Finder { pub readonly stored: read ActualTable, indexes: Map<Int, Index> = Map() }

pub fn Finder.new(stored: ActualTable) -> Finder { Finder { stored } }

// The pick needs at least one value.
pub fn Finder.rows_that_fit(edit self, pick: Pick, keys: Bindings) -> List<Int> {
  require not pick.values.is_empty()

  var wanted = List<(Int, Value)>()
  for (column, cell) in pick.values {
    c = @stored.columns.find(column) else return []
    value = (if cell is :label(label) {
      keys.get(label).map(key => copy key)
    } else {
      cell.value()
    }) else return []

    if not @indexes.has(c) { @indexes[c] = index_of(@stored.rows, c) }
    wanted.push((c, value))
  }

  (c, value) =
    wanted.min_by(each => @indexes[each.0].get(each.1)?.size else 0) else panic("it has a value")
  candidates = @indexes[c].get(value) else return []
  candidates.filter(r => wanted.all(each => @stored.rows[r][each.0] == each.1))
}

fn index_of(rows: [List<Value>], c: Int) -> Index {
  var index: Index = Map()
  for r, row in rows { index.get_or_insert(row[c], []).push(r) }
  index
}
