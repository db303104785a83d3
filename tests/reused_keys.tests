// An order's two lines are deleted and two new ones are stored, in a database that reuses keys.

import unknownkeys {
  ActualTable, ExpectedTable, Invalid, Outcome, Snapshot, compare, default_budget,
}
import /matching/samples { pick, stored, wanted }

const lines = "lines id order sku qty:"
const old_lines = "1 39 oil 1, 2 40 tea 2, 3 40 jam 1"

type Rewrite { snapshot: Snapshot, expected: List<ExpectedTable>, actual: List<ActualTable> }

fn rewrite(
  expected: Str = "@a 40 tea 3, @b 40 rye 1",
  actual: Str = "1 39 oil 1, 2 40 rye 1, 3 40 tea 3",
) -> Rewrite {
  Rewrite {
    snapshot: Snapshot {
      tables: [stored("{lines} {old_lines}")],
      picks: [pick("gone lines: order 40")],
      reusing_keys: ["lines"],
    },
    expected: [wanted("{lines} {expected}")],
    actual: [stored("{lines} {actual}")],
  }
}

fn Rewrite.with_table(take self, head: Str, before: Str, expected: Str, actual: Str) -> Rewrite {
  @snapshot.tables.push(stored("{head}: {before}"))
  @expected.push(wanted("{head}: {expected}"))
  @actual.push(stored("{head}: {actual}"))
  self
}

fn Rewrite.with_note(take self, actual: Str) -> Rewrite {
  @with_table("notes line text", "", "@a gift", actual)
}

fn Rewrite.naming(take self, take names: List<Text>) -> Rewrite {
  Rewrite { ..self, snapshot: Snapshot { ..@snapshot, reusing_keys: names } }
}

fn Rewrite.outcome(self, budget: Size = default_budget) -> Outcome {
  compare(@expected, @actual, budget, @snapshot)
}

fn Rewrite.refusal(self) -> Text {
  _ = @outcome() catch invalid { return "{invalid}" }
  "accepted"
}

test "a name is refused if it isn't an expected table, even one that's stored" {
  var case = rewrite().naming(["lines", "carts"])
  expect case.outcome() fails Invalid { table_name: "carts", fault: :reusing_but_not_expected }

  case.snapshot.tables.push(stored("carts id:"))
  case.actual.push(stored("carts id:"))
  expect case.refusal() == "carts: it's named as reusing keys, but isn't an expected table"
}

test "a name is refused if its table has no key" {
  case = rewrite().with_note("3 gift").naming(["lines", "notes"])
  expect case.outcome() fails Invalid { table_name: "notes", fault: :reusing_but_no_key }
  expect case.refusal() == "notes: it's named as reusing keys, but has no key"
}

test "an expected row that spells out a gone row's key is still refused" {
  expect rewrite(expected: "@a 40 tea 3, 2 40 rye 1").refusal()
    == "lines: pick 0 makes the row with key 2 both expected and gone"
}

test "names are refused after the tables and before the picks" {
  expect rewrite(actual: "1").naming(["carts"]).outcome() fails Invalid {
    fault: :wrong_width(:actual, 0),
    ..,
  }

  expect rewrite(expected: "2 40 rye 1").naming(["carts", "bins"]).outcome() fails Invalid {
    table_name: "carts",
    ..,
  }
}
