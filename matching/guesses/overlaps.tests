import ../samples { problem_of }

test "each plain column's values are compared, whichever rows they're in" {
  problem = problem_of(
    ["users id name age: @a Ann 30, @b Bob 40, @c Cy 50", "tags word: x"],
    ["users id name age: 1 Ann 40, 2 Bob 30, 3 Di 50, 4 Di 50", "tags word: y"],
  )

  [users, tags] = overlaps(problem, table_id => table_id == 0) else panic("there are two tables")
  expect tags.is_empty()
  expect users == [
    Overlap { column: 1, shared: 2, expected_only: 1, actual_only: 2 },
    Overlap { column: 2, shared: 3, actual_only: 1 },
  ]
}
