// Reports a mismatch in a narrow table, and in a wide one with as many cells. Neither the free work
// nor the work that the budget pays for should take much longer for the wide one.

import random
import unknownkeys { ActualTable, Cell, ExpectedTable, Value, default_budget }
import ./support/timing { timed }

const cell_count = 400_000
const wrong_column_count = 2

fn time_to_report(width: Size, budget: Size) -> Duration {
  var rng = random.new(1)
  columns = List.filled_by(width, c => "c{c}")
  rows = List.filled_by(cell_count / width, _ => columns.map(_ => rng.below(100)))
  cells = rows.map(row => row.map(number => Cell.int(number)))
  var values = rows.map(row => row.map(number => Value.int(number)))
  for edit row in values {
    for c in 0..wrong_column_count { row[c] = :null }
  }

  expected = [ExpectedTable { name: "rows", columns, rows: cells }]
  actual = [ActualTable { name: "rows", columns, rows: values }]
  run = timed("{width} columns, budget {budget}", expected, actual, budget)
  if run.partial().wrong_values.size < rows.size * wrong_column_count {
    panic("it misses a wrong value")
  }

  run.time
}

fn main() {
  for budget in [0, default_budget] {
    narrow = time_to_report(20, budget)
    if time_to_report(250, budget) > narrow * 3 { panic("the wide table is much slower") }
  }
}
