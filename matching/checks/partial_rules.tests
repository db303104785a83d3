import ../samples { stored, wanted }

fn confirms(rows: [List<Int?>], keys: [(Str, Int)]) -> Bool {
  expected = [wanted("users id: @a, @b"), wanted("profiles id: @a"), wanted("notes user: @b")]
  actual = [stored("notes user: 2"), stored("profiles id: 1, 3"), stored("users age id: 2 1, 1 2")]
  confirm_bindings(
    expected,
    actual,
    rows,
    Map.of(keys, ((label, key)) => ("{label}", Value.int(key))),
  )
}

test "each label needs the key of the row that it's paired with" {
  rows: List<List<Int?>> = [[0, 1], [0], [0]]
  expect confirms(rows, [("a", 1), ("b", 2)])
  expect not confirms(rows, [("a", 2), ("b", 1)])
  expect not confirms(rows, [("a", 1)]) and not confirms(rows, [("b", 2)])
  expect not confirms(rows, [("a", 1), ("b", 2), ("c", 3)])
  expect not confirms(rows[..2], [("a", 1), ("b", 2)])
}

test "the label of a missing row has no key" {
  rows: List<List<Int?>> = [[none, 1], [0], [0]]
  expect confirms(rows, [("b", 2)])
  expect not confirms(rows, [("a", 1), ("b", 2)])
}

test "a label whose rows disagree has the first one's key, or none" {
  rows: List<List<Int?>> = [[0, 1], [1], [0]]
  expect confirms(rows, [("a", 1), ("b", 2)]) and confirms(rows, [("b", 2)])
  expect not confirms(rows, [("a", 3), ("b", 2)])
}
