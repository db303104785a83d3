import unknownkeys { Outcome, PartialMatch, Snapshot, Value, compare, default_budget }
import /matching/samples { pick, stored, wanted }

fn outcome(
  before: [Str],
  expected: [Str],
  actual: [Str],
  budget: Size = default_budget,
) -> Outcome {
  compare(expected.map(wanted), actual.map(stored), budget, Snapshot { tables: before.map(stored) })
}

fn shown(
  before: [Str],
  expected: [Str],
  actual: [Str],
  budget: Size = default_budget,
) -> List<Text> {
  match outcome(before, expected, actual, budget) {
    :matched(_) => []
    :mismatched(partial) => "{partial}".lines().map(line => "{line}")
    :undecided => ["undecided"]
  }
}

test "old rows needn't be expected, and positions count them" {
  found = outcome(
    ["users id name: 5 Ann", "notes user: 5"],
    ["users id name: @a Ann", "notes user: @a, 5"],
    ["users id name: 5 Ann, 3 Ann", "notes user: 5, 3, 5"],
  )

  :matched(matched) = found else panic("it should match")
  expect matched.bindings["a"] == :int(3) and matched.rows == [[1], [1, 2]]
}

test "no old row passes for a new one" {
  expect shown(["users id name: 5 Ann"], ["users id name: @a Ann"], ["users id name: 5 Ann"])
    == [`users: expected row 0 is missing: [<a>, "Ann"]`]
  expect shown(["users id name: 5 Bob"], ["users id name: @a Ann"], ["users id name: 5 Ann"]) == [
    `users: expected row 0 is missing: [<a>, "Ann"]`,
    `users old row 0 (actual row 0): name was "Bob", but is "Ann"`,
  ]
}

test "an old key that's spelled out says what its row should hold now" {
  before = ["users id name: 5 Ann"]
  expected = ["users id name: 5 Anne"]
  expect shown(before, expected, ["users id name: 5 Anne"]).is_empty()
  expect shown(before, expected, ["users id name: 6 Anne"]) == [
    `users: expected row 0 is missing: [5, "Anne"]`,
    `users: actual row 0 wasn't expected: [6, "Anne"]`,
  ]
}

test "changed cells and then lost rows come last, by table, old row and column" {
  before = ["a id x y: 4 0 0, 3 0 0, 2 0 0, 1 0 0", "b id x: 1 0, 0 0"]
  expect shown(before, ["b id x:", "a id y x:"], ["a id x y: 1 0 5, 3 6 7", "b id x: 1 8, 2 0"])
    == [
      "b: actual row 1 wasn't expected: [2, 0]",
      "b old row 0 (actual row 0): x was 0, but is 8",
      "a old row 1 (actual row 1): y was 0, but is 7",
      "a old row 1 (actual row 1): x was 0, but is 6",
      "a old row 3 (actual row 0): y was 0, but is 5",
      "b: old row 1 is lost: [0, 0]",
      "a: old row 0 is lost: [4, 0, 0]",
      "a: old row 2 is lost: [2, 0, 0]",
    ]
}

test "without a key, each old row accounts for one row that's equal in the checked columns" {
  before = ["tags word seen: x 1, x 2, y 3"]
  expect shown(before, ["tags word:"], ["tags word seen: y 0, x 0, x 0"]).is_empty()
  expect shown(before, ["tags word:"], ["tags word: x, y, y"])
    == [`tags: actual row 2 wasn't expected: ["y"]`, `tags: old row 1 is lost: ["x"]`]
}

test "a lost row is a mismatch even if the rest is undecided" {
  expected = ["n id next: @a @b, @b @c, @c @d, @d @a", "tags word:"]
  actual = ["n id next: 1 3, 2 1, 3 4, 4 2", "tags word:"]
  expect shown(["n id next:", "tags word:"], expected, actual, 0) == ["undecided"]
  expect shown(["n id next:", "tags word: x"], expected, actual, each(0, default_budget))
    == [`tags: old row 0 is lost: ["x"]`]
}

fn partial(before: [Str], picks: [Str], expected: [Str], actual: [Str]) -> PartialMatch {
  snapshot = Snapshot { tables: before.map(stored), picks: picks.map(pick) }
  :mismatched(found) = compare(expected.map(wanted), actual.map(stored), snapshot: snapshot)
    else panic("it should be a mismatch")
  found
}

test "a reference to a pick's label is right even if the row is missing" {
  found = partial(
    ["users id name: 5 Ann", "notes user:"],
    ["@a users: id 5"],
    ["users id name: @a Anne", "notes user: @a"],
    ["users id name:", "notes user: 5"],
  )
  expect "{found}" == `users: expected row 0 is missing: [<a>, "Anne"]`
  expect found.bindings["a"] == :int(5)
}

test "no new row is paired with one that should be gone, and unexpected rows stay in order" {
  found = partial(
    ["users id name: 5 Ann"],
    ["gone users: id 5"],
    ["users id name: @a Ann"],
    ["users id name: 7 Bob, 5 Ann, 6 Ann, 4 Cy"],
  )
  expect found.bindings["a"] == :int(6)
  expect found.unexpected_rows.map(row => row.actual_row) == [0, 1, 3]
}

test "references to a pick's label that all hold one wrong key are one mistake" {
  // The notes that do refer to <a> have two wrong values, which are two mistakes.
  found = partial(
    ["users id: 1, 2", "notes by n:"],
    ["@a users: id 1"],
    ["users id: @new", "notes by n: @a 1, @a 2, @a 3, @new 4"],
    ["users id: 1, 2, 3", "notes by n: 2 1, 2 2, 2 3, 3 4, 1 1, 1 8, 1 9"],
  )

  expect found.rows[1] == [0, 1, 2, 3] and found.miswired.size == 3 and found.is_best
}

// These match, but only a guess finds that, and the greedy pairing has one wrong cell.
const tricky_expected = "n id next: @a 0, @b @a"
const tricky_actual = "n id next: 0 0, 1 0"

test "one wrong cell isn't called the best while the rest may still match" {
  before = ["n id next:", "tags word: x"]
  expected = [tricky_expected, "tags word:"]
  actual = [tricky_actual, "tags word:"]
  expect outcome(before, expected, actual, 0) is :mismatched(hurried) and not hurried.is_best
  expect shown(before, expected, actual) == [`tags: old row 0 is lost: ["x"]`]
}

test "nor is it when a row with an old key is what rules out a match" {
  found = partial(
    ["n id next:", "users id boss: 5 -"],
    ["@u users: id 5"],
    [tricky_expected, "users id boss: @u @u"],
    [tricky_actual, "users id boss: 5 -"],
  )

  expect "{found}" == "users <u> (actual row 0): boss should refer to <u> = 5, but is null"
}

test "of old rows that differ only in a column that isn't checked, just one is shown as lost" {
  found =
    partial(["tags word n: x 2, x 3, x 1"], ["gone tags: n 3"], ["tags word:"], ["tags word: x"])
  expect "{found}" == `tags: old row 0 is lost: ["x"]`
}

test "a new label gives way to a pick's label that has its key in the same table" {
  found = partial(
    ["users id: 7", "profiles id bio:"],
    ["@ann users: id 7"],
    ["users id:", "profiles id bio: @ann x, @p y"],
    ["users id: 7", "profiles id bio: 7 y, 9 x"],
  )
  expect "{found}" == "profiles <ann> (actual row 1): id should refer to <ann> = 7, but is 9"
  expect found.bindings == Map.of_pairs([("ann", Value.int(7))])
}
