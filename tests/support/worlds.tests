// Both sides of a comparison that has no snapshot.

import unknownkeys {
  ActualTable, Cell, ExpectedTable, Outcome, PartialMatch, Value, compare, default_budget,
}
import /matching/samples { wanted }
import ./outcomes { mismatch }

pub data World { expected: List<ExpectedTable> = [], actual: List<ActualTable> = [] }

pub fn World.outcome(self, budget: Size = default_budget) -> Outcome {
  compare(@expected, @actual, budget)
}

pub fn World.partial(self, budget: Size = default_budget) -> PartialMatch {
  mismatch(@outcome(budget))
}

// One cell, as it's expected and as it's stored.
pub data Both { cell: Cell, value: Value }

pub fn label(name: Str, key: Int) -> Both { Both { cell: :label(name), value: :int(key) } }

pub fn plain(take cell: Cell) -> Both {
  Both { value: cell.value() else panic("a label needs a key"), cell }
}

// Adds a table to both sides. `head` is its name and columns, and a first column named id is its
// key.
pub fn World.add_table(edit self, head: Str, rows: [List<Both>]) {
  empty = wanted(head)
  values = rows.map(row => row.map(both => both.value))
  @actual.push(ActualTable { name: empty.name, columns: empty.columns, rows: values })
  @expected.push(ExpectedTable { ..empty, rows: rows.map(row => row.map(both => both.cell)) })
}
