// Reports on 100,000 rows of 20 references each, whose first column was left null. It prints how
// long that took.

import random
import unknownkeys { ActualTable, Cell, ExpectedTable, Value, compare }

const size = 100_000
const width = 20
const thing_count = 20

fn main() {
  var rng = random.new(1)
  columns = List.filled_by(width, c => "c{c}")
  facts = List.filled_by(size, _ => columns.map(_ => rng.below(thing_count)))
  expected = [
    ExpectedTable {
      name: "things",
      key: "id",
      columns: ["id", "name"],
      rows: List.filled_by(thing_count, n => [Cell.label("t{n}"), :text("thing {n}")].list()),
    },
    ExpectedTable {
      name: "facts",
      columns,
      rows: facts.map(fact => fact.map(n => Cell.label("t{n}"))),
    },
  ]

  actual = [
    ActualTable {
      name: "things",
      columns: ["id", "name"],
      rows: List.filled_by(thing_count, n => [Value.int(n + 1), :text("thing {n}")].list()),
    },
    ActualTable {
      name: "facts",
      columns,
      rows: facts.map(fact => [Value.null].list() + fact[1..].map(n => Value.int(n + 1))),
    },
  ]

  start = Clock.monotonic()
  :mismatched(partial) = compare(expected, actual) else panic("it shouldn't match")
  Console.print("{partial.miswired.size} miswired: {(Clock.monotonic() - start).ms()} ms")
  if partial.miswired.size != size
      or partial.miswired.any(each => each.place.column != "c0")
      or partial.wrong_values.size + partial.missing_rows.size + partial.unexpected_rows.size > 0 {
    panic("just the first column is wrong")
  }
}
