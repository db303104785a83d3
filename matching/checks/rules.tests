fn expected() -> List<ExpectedTable> {
  [
    ExpectedTable {
      name: "users",
      key: "id",
      columns: ["id"],
      rows: [[:label("ann")], [:label("bob")]],
    },
    ExpectedTable {
      name: "notes",
      columns: ["owner", "text"],
      rows: [[:label("ann"), :text("hi")], [:label("ann"), :text("hi")]],
    },
  ]
}

fn actual(take notes: List<List<Value>>) -> List<ActualTable> {
  [
    ActualTable { name: "notes", columns: ["text", "owner"], rows: notes },
    ActualTable { name: "users", columns: ["id"], rows: [[:int(2)], [:int(1)]] },
  ]
}

fn note(owner: Int, text: Str = "hi") -> List<Value> { [:text(text), :int(owner)] }

fn bind(ann: Int, bob: Int) -> Bindings { Map.of_pairs([("ann", :int(ann)), ("bob", :int(bob))]) }

test "a true match is confirmed" {
  found = Match { bindings: bind(1, 2), rows: [[1, 0], [0, 1]] }
  expect confirm_match(expected(), actual([note(1), note(1)]), found)
  expect confirm_labels_apart(expected(), found.bindings)
}

test "a wrong value, a wrong reference, and a row too few or too many are rejected" {
  found = Match { bindings: bind(1, 2), rows: [[1, 0], [0, 1]] }
  expect not confirm_match(expected(), actual([note(1), note(1, "ho")]), found)
  expect not confirm_match(expected(), actual([note(1), note(2)]), found)
  expect not confirm_match(expected(), actual([note(1)]), found)
  expect not confirm_match(expected(), actual([note(1), note(1), note(1)]), found)
}

test "one stored row can't serve as two expected ones" {
  found = Match { bindings: bind(1, 2), rows: [[1, 0], [0, 0]] }
  expect not confirm_match(expected(), actual([note(1), note(2)]), found)
}

test "two labels of one table can't share a key" {
  expect not confirm_labels_apart(expected(), bind(1, 1))
}
