// A second greedy pairing, made without seeing the column that's most plainly wrong.
//
// If many of a column's wrong values look like other rows', they mislead the first pairing about
// which look-alike each row belongs to. That's too many moves away for trades to mend.

import ../closest/pairing { Pairing }
import ../input/problem { Problem }
import ./greedy { pair_greedily }
import ./overlaps { overlaps }

// A column is suspected if at least two of its values, and one in this many, are sure to be wrong.
const rows_per_wrong_value = 100

// It can take several times as long as the first pairing, which is too much for a large report.
const max_rows = 20_000

// Returns none if no column is suspected, or the tables are too large.
pub fn pair_blindly(problem: Problem) -> Pairing? {
  if max(problem.expected.size, problem.actual.size) > max_rows { return none }
  (table_id, column) = try suspect_column(problem)
  blind = pair_greedily(problem.without_values(table_id, column))
  Pairing.of_fates(problem, blind.fates)
}

// Returns a linked table, and one of its plain columns.
fn suspect_column(problem: Problem) -> (Int, Int)? {
  linked = problem.linked_tables()
  var suspect: (Int, Int)? = none, most = 1
  for table_id, of_table in overlaps(problem, each => linked[each]) {
    for overlap in of_table {
      wrong_count = overlap.wrong_count()
      is_often_wrong = wrong_count * rows_per_wrong_value >= overlap.shared + wrong_count

      // Values that only one side has mislead nobody.
      if overlap.shared > 0 and is_often_wrong and wrong_count > most {
        suspect = (table_id, overlap.column)
        most = wrong_count
      }
    }
  }

  suspect
}
