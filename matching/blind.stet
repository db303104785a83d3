// A second greedy pairing, made without seeing the column that's most plainly wrong.
//
// If many of a column's wrong values look like other rows', they mislead the first pairing about
// which look-alike each row belongs to. That's too many moves away for trades to mend.

import ./greedy { pair_greedily }
import ./pairing { Pairing }
import ./problem { Problem }

// A column is suspected if at least two of its values, and one in this many, are sure to be wrong.
const rows_per_wrong_value = 100

// It can take several times as long as the first pairing, which is too much for a large report.
const max_rows = 20_000

// Returns none if no column is suspected, or the tables are too large.
pub fn pair_blindly(problem: Problem) -> Pairing? {
  if max(problem.expected.size, problem.actual.size) > max_rows { return none }
  (table_id, column) = try suspect_column(problem)
  blind = pair_greedily(problem.without_values(table_id, column))
  Pairing.of_fates(problem, blind.fates)
}

// How many values each side has in a column, and how many of them both have.
type Overlap { expected: Int = 0, actual: Int = 0, shared: Int = 0 }

fn suspect_column(problem: Problem) -> (Int, Int)? {
  var suspect: (Int, Int)? = none, most = 1
  for place, overlap in overlaps(problem) {
    size = min(overlap.expected, overlap.actual)
    wrong_count = size - overlap.shared

    // Values that only one side has mislead nobody.
    if overlap.shared > 0 and wrong_count > most and wrong_count * rows_per_wrong_value >= size {
      suspect = place
      most = wrong_count
    }
  }

  suspect
}

// Returns the overlap of each plain column, by its table and position, in the linked tables.
fn overlaps(problem: Problem) -> Map<(Int, Int), Overlap> {
  linked = problem.linked_tables()
  var counts = Map<(Int, Int, Int), (Int, Int)>()
  for look, of_look in problem.look_counts {
    table_id = problem.table_of_look(look)
    if not linked[table_id] { continue }
    var at = 0
    for column, is_plain in problem.tables[table_id].is_plain {
      if not is_plain { continue }
      edit count =
        counts.get_or_insert((table_id, column, problem.values_of_look(look)[at]), (0, 0))
      count = (count.0 + of_look.expected, count.1 + of_look.actual)
      at += 1
    }
  }

  var found = Map<(Int, Int), Overlap>()
  for (table_id, column, _), (expected, actual) in counts {
    edit overlap = found.get_or_insert((table_id, column), Overlap {})
    overlap.expected += expected
    overlap.actual += actual
    overlap.shared += min(expected, actual)
  }

  found
}
