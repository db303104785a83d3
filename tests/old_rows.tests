// What becomes of the rows of a snapshot.

import unknownkeys { default_budget }
import ./support/cases { Case, keys }

test "old rows needn't be expected, and positions count them" {
  case = Case(
    ["users id name: 5 Ann", "notes user: 5"],
    ["users id name: @a Ann", "notes user: @a, 5"],
    ["users id name: 5 Ann, 3 Ann", "notes user: 5, 3, 5"],
  )

  :matched(found) = case.outcome() else panic("it should match")
  expect found.bindings["a"] == :int(3) and found.rows == [[1], [1, 2]]
}

test "no old row passes for a new one" {
  (expected, actual) = (["users id name: @a Ann"], ["users id name: 5 Ann"])
  expect Case(["users id name: 5 Ann"], expected, actual).report()
    == [`users: expected row 0 is missing: [<a>, "Ann"]`]
  expect Case(["users id name: 5 Bob"], expected, actual).report() == [
    `users: expected row 0 is missing: [<a>, "Ann"]`,
    `users old row 0 (actual row 0): name was "Bob", but is "Ann"`,
  ]
}

test "an old key that's spelled out says what its row should hold now" {
  before = ["users id name: 5 Ann"]
  expected = ["users id name: 5 Anne"]
  expect Case(before, expected, ["users id name: 5 Anne"]).outcome() is :matched(_)
  expect Case(before, expected, ["users id name: 6 Anne"]).report() == [
    `users: expected row 0 is missing: [5, "Anne"]`,
    `users: actual row 0 wasn't expected: [6, "Anne"]`,
  ]
}

test "changed cells and then lost rows come last, by table, old row and column" {
  before = ["a id x y: 4 0 0, 3 0 0, 2 0 0, 1 0 0", "b id x: 1 0, 0 0"]
  case = Case(before, ["b id x:", "a id y x:"], ["a id x y: 1 0 5, 3 6 7", "b id x: 1 8, 2 0"])
  expect case.report() == [
    "b: actual row 1 wasn't expected: [2, 0]",
    "b old row 0 (actual row 0): x was 0, but is 8",
    "a old row 1 (actual row 1): y was 0, but is 7",
    "a old row 1 (actual row 1): x was 0, but is 6",
    "a old row 3 (actual row 0): y was 0, but is 5",
    "b: old row 1 is lost: [0, 0]",
    "a: old row 0 is lost: [4, 0, 0]",
    "a: old row 2 is lost: [2, 0, 0]",
  ]
}

test "without a key, each old row accounts for one row that's equal in the checked columns" {
  before = ["tags word seen: x 1, x 2, y 3"]
  expect Case(before, ["tags word:"], ["tags word seen: y 0, x 0, x 0"]).outcome() is :matched(_)
  expect Case(before, ["tags word:"], ["tags word: x, y, y"]).report()
    == [`tags: actual row 2 wasn't expected: ["y"]`, `tags: old row 1 is lost: ["x"]`]
}

test "a lost row is a mismatch even if the rest is undecided" {
  expected = ["n id next: @a @b, @b @c, @c @d, @d @a", "tags word:"]
  actual = ["n id next: 1 3, 2 1, 3 4, 4 2", "tags word:"]
  expect Case(["n id next:", "tags word:"], expected, actual).outcome(0) is :undecided
  expect Case(["n id next:", "tags word: x"], expected, actual).report(each(0, default_budget))
    == [`tags: old row 0 is lost: ["x"]`]
}

test "a reference to a pick's label is right even if the row is missing" {
  case = Case(
    ["users id name: 5 Ann", "notes user:"],
    ["users id name: @a Anne", "notes user: @a"],
    ["users id name:", "notes user: 5"],
  )

  found = case.picking("@a users: id 5").partial()
  expect "{found}" == `users: expected row 0 is missing: [<a>, "Anne"]`
  expect found.bindings["a"] == :int(5)
}

test "no new row is paired with one that should be gone, and unexpected rows stay in order" {
  case = Case(
    ["users id name: 5 Ann"],
    ["users id name: @a Ann"],
    ["users id name: 7 Bob, 5 Ann, 6 Ann, 4 Cy"],
  )

  found = case.picking("gone users: id 5").partial()
  expect found.bindings["a"] == :int(6)
  expect found.unexpected_rows.map(row => row.actual_row) == [0, 1, 3]
}

test "references to a pick's label that all hold one wrong key are one mistake" {
  // The notes that do refer to <a> have two wrong values, which are two mistakes.
  case = Case(
    ["users id: 1, 2", "notes by n:"],
    ["users id: @new", "notes by n: @a 1, @a 2, @a 3, @new 4"],
    ["users id: 1, 2, 3", "notes by n: 2 1, 2 2, 2 3, 3 4, 1 1, 1 8, 1 9"],
  )

  found = case.picking("@a users: id 1").partial()
  expect found.rows[1] == [0, 1, 2, 3] and found.miswired.size == 3 and found.is_best
}

// These match, but only a guess finds that, and the greedy pairing has one wrong cell.
const tricky_expected = "n id next: @a 0, @b @a"
const tricky_actual = "n id next: 0 0, 1 0"

test "one wrong cell isn't called the best while the rest may still match" {
  before = ["n id next:", "tags word: x"]
  expected = [tricky_expected, "tags word:"]
  actual = [tricky_actual, "tags word:"]
  expect not Case(before, expected, actual).partial(0).is_best
  expect Case(before, expected, actual).report() == [`tags: old row 0 is lost: ["x"]`]
}

test "nor is it when a row with an old key is what rules out a match" {
  case = Case(
    ["n id next:", "users id boss: 5 -"],
    [tricky_expected, "users id boss: @u @u"],
    [tricky_actual, "users id boss: 5 -"],
  )

  found = case.picking("@u users: id 5").partial()
  expect "{found}" == "users <u> (actual row 0): boss should refer to <u> = 5, but is null"
}

test "of old rows that differ only in a column that isn't checked, just one is shown as lost" {
  case = Case(["tags word n: x 2, x 3, x 1"], ["tags word:"], ["tags word: x"])
  found = case.picking("gone tags: n 3").partial()
  expect "{found}" == `tags: old row 0 is lost: ["x"]`
}

test "a new label gives way to a pick's label that has its key in the same table" {
  case = Case(
    ["users id: 7", "profiles id bio:"],
    ["users id:", "profiles id bio: @ann x, @p y"],
    ["users id: 7", "profiles id bio: 7 y, 9 x"],
  )

  found = case.picking("@ann users: id 7").partial()
  expect "{found}" == "profiles <ann> (actual row 1): id should refer to <ann> = 7, but is 9"
  expect found.bindings == keys([("ann", 7)])
}

test "a report has all six kinds of difference, in order" {
  case = Case()
    .with_table("users id name", "1 Ann, 2 Bob, 3 Cy", "", "1 Ann, 2 Rob")
    .with_table("orders id user sku qty", "", "@o @ann tea 2", "9 2 tea 3")
    .with_table("mails order", "", "@o", "")
    .with_table("logs text", "", "", "oops")
    .picking("@ann users: name Ann")
  expect case.partial().bindings == keys([("ann", 1), ("o", 9)])
  expect case.report() == [
    "orders <o> (actual row 0): user should refer to <ann> = 1, but is 2",
    "orders <o> (actual row 0): qty should be 2, but is 3",
    "mails: expected row 0 is missing: [<o>]",
    `logs: actual row 0 wasn't expected: ["oops"]`,
    `users old row 1 (actual row 1): name was "Bob", but is "Rob"`,
    `users: old row 2 is lost: [3, "Cy"]`,
  ]
}

test "without a key, doing nothing matches if a gone row is expected again" {
  case = Case().with_table("cart sku", "tea", "tea", "tea").picking("gone cart: sku tea")
  expect case.outcome() is :matched(_)
}

test "without a key, deleting the wrong row is only noticed if a checked column differs" {
  (before, actual) = (["cart n sku: 1 tea, 2 tea"], ["cart n sku: 1 tea"])
  expect Case(before, ["cart sku:"], actual).picking("gone cart: n 1").outcome() is :matched(_)
  expect Case(before, ["cart n sku:"], actual).picking("gone cart: n 1").report()
    == [`cart: actual row 0 wasn't expected: [1, "tea"]`, `cart: old row 1 is lost: [2, "tea"]`]
}

test "a pick of null fits every row that's null in that column" {
  case =
    Case().with_table("carts id user", "1 -, 2 7, 3 -", "", "2 7").picking("gone carts: user -")
  expect case.outcome() is :matched(_)
  expect case.storing("carts id user: 2 7, 3 -").report()
    == ["carts: actual row 1 wasn't expected: [3, null]"]
}
