// How far the two sides have the same values in each plain column, whichever rows they're in.

import ../input/problem { Problem }

// How many of a column's cells have an equal one on the other side, and how many are left on each.
pub data Overlap { column: Int, shared: Int, expected_only: Int = 0, actual_only: Int = 0 }

// Returns how many of the cells have to be wrong, if as many rows as possible are paired.
pub fn Overlap.wrong_count(self) -> Int { min(@expected_only, @actual_only) }

// Returns each table's overlaps, in the order of a look's values. A table that `is_wanted` leaves
// out has none.
pub fn overlaps(problem: Problem, is_wanted: fn(Int) -> Bool) -> List<List<Overlap>> {
  var row_counts = List.filled(problem.tables.size, 0), surplus = Map<(Int, Int, Int), Int>()
  for look, count in problem.look_counts {
    table_id = problem.table_of_look(look)
    row_counts[table_id] += count.expected
    if count.surplus() == 0 or not is_wanted(table_id) { continue }
    for at, value in problem.values_of_look(look) {
      surplus.get_or_insert((table_id, at, value), 0) += count.surplus()
    }
  }

  var found = List.filled(problem.tables.size, List<Overlap>())
  for table_id, layout in problem.tables {
    if not is_wanted(table_id) { continue }
    for column, is_plain in layout.is_plain {
      if is_plain {
        found[table_id].push(Overlap { column, shared: row_counts[table_id] })
      }
    }
  }

  for (table_id, at, _), count in surplus {
    edit overlap = found[table_id][at]
    overlap.shared -= max(count, 0)
    overlap.expected_only += max(count, 0)
    overlap.actual_only += max(-count, 0)
  }

  found
}
