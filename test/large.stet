// Compares about 100,000 rows in several awkward shapes, as they should be and with one reference
// miswired, then with everything wrong, and with every quantity too high. It prints how long each
// took.

import random
import unknownkeys { ActualTable, Cell, ExpectedTable, Value }
import ./support/timing { timed }

const size = 100_000

// Each row is a plain value, and the rows that it refers to. A row's key is its index.
// `most_shown` is how many references may be blamed for one fault. The budget can't cover this many
// look-alikes, so it's more than 1 where the greedy pairing misses the best.
data Shape { name: Text, rows: List<(Int, List<Int>)>, most_shown: Int = 1 }

fn shapes() -> List<Shape> {
  var rng = random.new(1)
  parents = List.filled_by(size, row => rng.below(max(row, 1)))
  side = size.isqrt()
  [
    Shape { name: "distinct rows", rows: List.filled_by(size, row => (row, [parents[row]])) },
    Shape { name: "a tree of look-alikes", rows: List.filled_by(size, row => (0, [parents[row]])) },
    Shape { name: "one parent of all", rows: List.filled_by(size, _ => (0, [0])) },
    Shape { name: "a chain", rows: List.filled_by(size, row => (0, [max(row - 1, 0)])) },
    Shape { name: "mutual pairs", rows: List.filled_by(size, row => (0, [row ^ 1])) },
    Shape { name: "one ring", rows: List.filled_by(size, row => (0, [(row + 1) % size])) },
    Shape {
      name: "a full many-to-many join",
      rows: List.filled_by(2 * side, row => (row / side, [row, row]))
        + List.filled_by(side * side, row => (2, [row / side, side + row % side])),
      most_shown: 3,
    },
  ]
}

fn tables(shape: Shape) -> (ExpectedTable, ActualTable) {
  var rng = random.new(2), keys = List.filled_by(shape.rows.size, row => row)
  rng.shuffle(edit keys)
  columns: List<Text> = ["id", "value"] + List.filled_by(shape.rows[0].1.size, c => "link{c}")
  var expected = ExpectedTable { name: "rows", key: "id", columns, rows: [] }
  var actual = ActualTable { name: "rows", columns, rows: [] }
  for row, (value, links) in shape.rows {
    expected.rows.push([Cell.label("r{row}"), :int(value)] + links.map(to => Cell.label("r{to}")))
    actual.rows.push([Value.int(keys[row]), :int(value)] + links.map(to => Value.int(keys[to])))
  }

  (expected, actual)
}

fn try_shape(shape: Shape) {
  (expected, actual) = tables(shape)
  timed(shape.name, [expected], [actual]).check_matched()

  var miswired = copy actual
  miswired.rows[size / 2][2] = miswired.rows[size / 3][0]
  partial = timed("  miswired", [expected], [miswired]).partial()
  if not (1 <= partial.miswired.size <= shape.most_shown) { panic("it blames too many references") }
}

fn try_scrambled(shape: Shape) {
  (expected, actual) = tables(shape)
  var rng = random.new(3), scrambled = copy actual
  for edit row in scrambled.rows {
    row[1] = :int(-1 - rng.below(size))
    row[2] = :int(rng.below(size))
  }

  partial = timed("scrambled", [expected], [scrambled]).partial()
  if partial.wrong_values.size + partial.missing_rows.size != size { panic("every row is wrong") }
}

// Half of the rows are products, and each of the others is a line with a product and a quantity.
fn try_raised_quantities() {
  half = size / 2
  rows: List<(Int, List<Int>)> =
    List.filled_by(size, row => (if row < half { -1 - row } else { row % 3 }, [row % half]))
  (expected, actual) = tables(Shape { name: "lines", rows })
  var raised = copy actual
  for row in half..size { raised.rows[row][1] = :int(row % 3 + 1) }

  partial = timed("raised", [expected], [raised]).partial()
  if partial.wrong_values.size != half or not partial.miswired.is_empty() {
    panic("just the quantities are wrong")
  }
}

fn main() {
  all = shapes()
  for shape in all { try_shape(shape) }
  try_scrambled(all[0])
  try_raised_quantities()
}
