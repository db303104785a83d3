import ../samples { pick, stored, wanted }

test "each table's rows are sorted, and their positions are kept" {
  sorted = validate_and_sort(
    [wanted("users id name: @bob B, @ann A"), wanted("profiles id: @bob")],
    [stored("profiles id: 8"), stored("users name id: A 9, C 7, B 8")],
  )

  expect sorted.tables[0].expected == wanted("users id name: @ann A, @bob B").rows
  expect sorted.tables[0].actual == stored("users id name: 7 C, 8 B, 9 A").rows
  expect sorted.positions == Positions { expected: [1, 0, 0], actual: [1, 2, 0, 0] }
}

test "a snapshot's tables are put in the expected order, with the checked and picked columns" {
  snapshot = Snapshot {
    tables: [
      stored("tags age word: 1 x"),
      stored("logs n: 1"),
      stored("users age name id: 30 Bob 8, 40 Ann 7"),
    ],
    picks: [pick("gone users: age 30, id 8")],
  }

  sorted = validate_and_sort(
    [wanted("users id:"), wanted("tags word:")],
    [stored("users id:"), stored("tags word:")],
    snapshot,
  )

  expect sorted.old_tables == [stored("users id age: 7 40, 8 30"), stored("tags word: x")]
  expect sorted.positions.old_rows == [1, 0, 0]
}

test "any two different cells have one order" (a: Cell, b: Cell, c: Cell) {
  expect [is_cell_before(a, b), a == b, is_cell_before(b, a)].count(holds => holds) == 1
  expect is_cell_before(a, c) or not (is_cell_before(a, b) and is_cell_before(b, c))
}
