// Compares 100,000 old rows that are untouched, and then all changed, all gone, all picked and all
// replaced. The untouched ones should take about as long as matching them with no snapshot.

import random
import unknownkeys { ActualTable, Cell, ExpectedTable, Pick, PickKind, Snapshot, Value }
import ./support/timing { timed }

const size = 100_000
const columns: List<Text> = ["id", "group", "stock"]

fn ids() -> List<Int> {
  var rng = random.new(1), all = List.filled_by(size, id => id)
  rng.shuffle(edit all)
  all
}

fn stored(stock: Int) -> ActualTable {
  rows = ids().map(id => [Value.int(id), :int(id % 7), :int(stock)].list())
  ActualTable { name: "products", columns, rows }
}

fn expecting(take rows: List<List<Cell>>) -> ExpectedTable {
  ExpectedTable { name: "products", key: "id", columns, rows }
}

fn try_untouched(take key: Text?) {
  rows = ids().map(id => [Cell.int(id), :int(id % 7), :int(5)].list())
  plain = timed("no snapshot", [ExpectedTable { ..expecting(rows), key }], [stored(5)], 0)
  snapshot = Snapshot { tables: [stored(5)] }
  untouched =
    timed("  untouched", [ExpectedTable { ..expecting([]), key }], [stored(5)], 0, snapshot)
  untouched.check_matched()
  if untouched.time > plain.time * 3 { panic("old rows are much slower") }
}

fn try_changed() {
  snapshot = Snapshot { tables: [stored(5)] }
  partial = timed("changed", [expecting([])], [stored(4)], 0, snapshot).partial()
  if partial.changed_cells.size != size { panic("every row is changed") }
}

// Each pick names a common value before its rare one.
fn picking_each(kind: fn(Int) -> PickKind) -> Snapshot {
  picks = ids().map(id => Pick {
    table_name: "products",
    values: [("stock", :int(5)), ("id", :int(id))],
    kind: kind(id),
  })

  Snapshot { tables: [stored(5)], picks }
}

fn try_gone() {
  emptied = ActualTable { name: "products", columns, rows: [] }
  timed("gone", [expecting([])], [emptied], 0, picking_each(_ => :gone)).check_matched()
}

fn try_picked() {
  snapshot = picking_each(id => :label("p{id}"))
  expected = expecting(ids().map(id => [Cell.label("p{id}"), :int(id % 7), :int(4)].list()))
  timed("picked", [expected], [stored(4)], 0, snapshot).check_matched()

  partial = timed("  all wrong", [expected], [stored(5)], snapshot: snapshot).partial()
  if partial.wrong_values.size != size or not partial.is_best { panic("just the stock is wrong") }
}

fn try_reused() {
  snapshot = Snapshot { ..picking_each(_ => :gone), reusing_keys: ["products"] }
  expected = expecting(ids().map(id => [Cell.label("n{id}"), :int(id % 7), :int(4)].list()))
  timed("reused", [expected], [stored(4)], snapshot: snapshot).check_matched()

  one_more = ActualTable { ..stored(5), rows: stored(5).rows + [[:int(size), :int(0), :int(4)]] }
  one_new = expecting([[:label("new"), :int(0), :int(4)]])
  partial = timed("  none deleted", [one_new], [one_more], snapshot: snapshot).partial()
  if partial.unexpected_rows.size != size or partial.bindings.get("new") != :int(size) {
    panic("just the old rows are unexpected")
  }
}

fn main() {
  try_untouched("id")
  try_untouched(none)
  try_changed()
  try_gone()
  try_picked()
  try_reused()
}
