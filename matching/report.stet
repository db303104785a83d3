// Puts a pairing of numbered rows back into the caller's terms.

import ./problem { Problem }
import ./rules { Bindings, Match }
import ./tables { ExpectedTable }

pub fn describe_match(expected: [ExpectedTable], problem: Problem, partners: [Int]) -> Match {
  var rows = expected.map(wanted => List.filled(wanted.rows.size, 0))
  for at, row in problem.expected {
    rows[row.table_id][row.position] = problem.actual[partners[at]].position
  }

  var bindings: Bindings = Map()
  for label, home in problem.homes {
    bindings[label] = problem.values.key_at(problem.key(partners[home]))
  }

  Match { bindings, rows }
}
