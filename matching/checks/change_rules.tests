import ../samples { pick, stored, wanted }

// Before, there were Ann, Bob and Cy. <a> is Ann, and Cy should be gone.
fn confirms(
  expected: Str,
  actual: Str,
  rows: [Int],
  new_key: Int = 4,
  take reusing_keys: List<Text> = [],
) -> Bool {
  snapshot = Snapshot {
    tables: [stored("users age name id: 30 Ann 1, 40 Bob 2, 50 Cy 3")],
    picks: [pick("@a users: age 30"), pick("gone users: age 50")],
    reusing_keys,
  }

  bindings: Bindings = Map.of_pairs([("a", Value.int(1)), ("new", :int(new_key))])
  found = Match { bindings, rows: [rows.list()] }
  confirm_match_since(
    snapshot,
    [wanted("users id name: {expected}")],
    [stored("users id name: {actual}")],
    found,
  )
}

test "the old rows with the deletions, changes and new rows are confirmed" {
  expect confirms("", "2 Bob, 1 Ann", [])
  expect confirms("@new Di, @a Anne, 2 Rob", "1 Anne, 2 Rob, 4 Di", [2, 0, 1])
}

test "an old row that's changed, lost or not gone is rejected, and so is one too many" {
  expect not confirms(
    "",
    each("1 Ann, 2 Rob", "1 Ann", "1 Ann, 2 Bob, 3 Cy", "1 Ann, 2 Bob, 4 Di"),
    [],
  )
}

test "each expected row needs a stored row of its own that holds what it says" {
  expect not confirms("@a Anne", "1 Ann, 2 Bob", [0])
  expect not confirms("@new Di", "1 Ann, 2 Bob", [])
  expect not confirms("@new Di, 4 Di", "1 Ann, 2 Bob, 4 Di, 4 Di", [2, 2])
}

test "no old row passes for a new one" {
  expect not confirms("@new Bob", "1 Ann, 2 Bob", [1], new_key: 2)
  expect not confirms("@new Cy", "1 Ann, 2 Bob, 3 Cy", [2], new_key: 3)
  expect not confirms("3 Cy", "1 Ann, 2 Bob, 3 Cy", [2])
}

test "where keys are reused, a new row may have a gone row's key, and no other old one" {
  expect confirms("@new Cy", "1 Ann, 2 Bob, 3 Cy", [2], 3, ["users"])
  expect not confirms("@new Cy", "1 Ann, 2 Bob, 3 Cy", [2], 3, ["teams"])
  expect not confirms("@new Bob", "1 Ann, 2 Bob", [1], 2, ["users"])
  expect not confirms("3 Cy", "1 Ann, 2 Bob, 3 Cy", [2], 4, ["users"])
  expect not confirms("", "1 Ann, 2 Bob, 3 Cy", [], 4, ["users"])
}

test "without a key, the rows are counted" {
  snapshot = Snapshot { tables: [stored("tags word: x, x")] }
  found = Match { bindings: Map(), rows: [[0]] }
  expected = [wanted("tags word: x")]
  expect confirm_match_since(snapshot, expected, [stored("tags word: x, x, x")], found)
  expect not confirm_match_since(snapshot, expected, [stored("tags word: x, x")], found)
}

test "a row of the wrong width is rejected" {
  expect not confirms("", "1 Ann, 2", [])
  expect not confirms("@a", "1 Anne, 2 Bob", [0])
}
