// Compares 100,000 old rows that are untouched, and then all changed, all gone, all picked and all
// replaced. The untouched ones should take about as long as matching them with no snapshot.

import random
import unknownkeys {
  ActualTable, Cell, ExpectedTable, Outcome, Pick, PickKind, Snapshot, Value, compare,
  default_budget,
}

const size = 100_000
const columns: List<Text> = ["id", "group", "stock"]

fn ids() -> List<Int> {
  var rng = random.new(1), all = List.filled_by(size, id => id)
  rng.shuffle(edit all)
  all
}

fn stored(stock: Int) -> ActualTable {
  rows = ids().map(id => [Value.int(id), :int(id % 7), :int(stock)].list())
  ActualTable { name: "products", columns, rows }
}

fn expecting(take rows: List<List<Cell>>) -> ExpectedTable {
  ExpectedTable { name: "products", key: "id", columns, rows }
}

fn timed(
  name: Str,
  expected: ExpectedTable,
  actual: ActualTable,
  snapshot: Snapshot?,
  budget: Size = 0,
) -> (Outcome, Duration) {
  start = Clock.monotonic()
  outcome = compare([expected], [actual], budget, snapshot)
  time = Clock.monotonic() - start
  Console.print("{name}: {time.ms()} ms")
  (outcome, time)
}

fn try_untouched(take key: Text?) {
  rows = ids().map(id => [Cell.int(id), :int(id % 7), :int(5)].list())
  (_, plain) = timed("no snapshot", ExpectedTable { ..expecting(rows), key }, stored(5), none)
  (outcome, time) = timed(
    "  untouched",
    ExpectedTable { ..expecting([]), key },
    stored(5),
    Snapshot { tables: [stored(5)] },
  )
  if outcome is not :matched(_) { panic("it should match") }
  if time > plain * 3 { panic("old rows are much slower") }
}

fn try_changed() {
  (outcome, _) = timed("changed", expecting([]), stored(4), Snapshot { tables: [stored(5)] })
  if outcome is not :mismatched(partial) or partial.changed_cells.size != size {
    panic("every row is changed")
  }
}

// Each pick names a common value before its rare one.
fn picking_each(kind: fn(Int) -> PickKind) -> Snapshot {
  picks = ids().map(id => Pick {
    table_name: "products",
    values: [("stock", :int(5)), ("id", :int(id))],
    kind: kind(id),
  })

  Snapshot { tables: [stored(5)], picks }
}

fn try_gone() {
  emptied = ActualTable { name: "products", columns, rows: [] }
  (outcome, _) = timed("gone", expecting([]), emptied, picking_each(_ => :gone))
  if outcome is not :matched(_) { panic("it should match") }
}

fn try_picked() {
  snapshot = picking_each(id => :label("p{id}"))
  expected = expecting(ids().map(id => [Cell.label("p{id}"), :int(id % 7), :int(4)].list()))
  if timed("picked", expected, stored(4), snapshot).0 is not :matched(_) {
    panic("it should match")
  }

  (outcome, _) = timed("  all wrong", expected, stored(5), snapshot, default_budget)
  if outcome is not :mismatched(partial)
      or partial.wrong_values.size != size
      or not partial.is_best {
    panic("just the stock is wrong")
  }
}

fn try_reused() {
  snapshot = Snapshot { ..picking_each(_ => :gone), reusing_keys: ["products"] }
  expected = expecting(ids().map(id => [Cell.label("n{id}"), :int(id % 7), :int(4)].list()))
  if timed("reused", expected, stored(4), snapshot, default_budget).0 is not :matched(_) {
    panic("it should match")
  }

  one_more = ActualTable { ..stored(5), rows: stored(5).rows + [[:int(size), :int(0), :int(4)]] }
  one_new = expecting([[:label("new"), :int(0), :int(4)]])
  (outcome, _) = timed("  none deleted", one_new, one_more, snapshot, default_budget)
  if outcome is not :mismatched(partial)
      or partial.unexpected_rows.size != size
      or partial.bindings.get("new") != :int(size) {
    panic("just the old rows are unexpected")
  }
}

fn main() {
  try_untouched("id")
  try_untouched(none)
  try_changed()
  try_gone()
  try_picked()
  try_reused()
}
