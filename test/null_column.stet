// Compares 100,000 rows of 20 references each, as they should be and with the first column left
// null. The report shouldn't take many times as long as the match.

import random
import unknownkeys { ActualTable, Cell, ExpectedTable, Value }
import ./support/timing { timed }

const size = 100_000
const width = 20
const thing_count = 20

fn main() {
  var rng = random.new(1)
  columns = List.filled_by(width, c => "c{c}")
  facts = List.filled_by(size, _ => columns.map(_ => rng.below(thing_count)))
  expected = [
    ExpectedTable {
      name: "things",
      key: "id",
      columns: ["id", "name"],
      rows: List.filled_by(thing_count, n => [Cell.label("t{n}"), :text("thing {n}")].list()),
    },
    ExpectedTable {
      name: "facts",
      columns,
      rows: facts.map(fact => fact.map(n => Cell.label("t{n}"))),
    },
  ]

  var actual = [
    ActualTable {
      name: "things",
      columns: ["id", "name"],
      rows: List.filled_by(thing_count, n => [Value.int(n + 1), :text("thing {n}")].list()),
    },
    ActualTable {
      name: "facts",
      columns,
      rows: facts.map(fact => fact.map(n => Value.int(n + 1))),
    },
  ]

  right = timed("as they should be", expected, actual)
  right.check_matched()

  for edit row in actual[1].rows { row[0] = :null }
  wrong = timed("  one null column", expected, actual)
  if wrong.time > right.time * 6 { panic("the report is much slower") }
  partial = wrong.partial()
  if partial.miswired.size != size
      or partial.miswired.any(each => each.place.column != "c0")
      or partial.wrong_values.size + partial.missing_rows.size + partial.unexpected_rows.size > 0 {
    panic("just the first column is wrong")
  }
}
