import ./matching/samples { stored, wanted }
import ./tests/support/outcomes { mismatch }

fn outcome(expected: [Str], actual: [Str], budget: Size = default_budget) -> Outcome {
  compare(expected.map(wanted), actual.map(stored), budget)
}

// Returns the bindings of a match as text, or else the name of the outcome.
fn bound(expected: [Str], actual: [Str], budget: Size = default_budget) -> Text {
  match outcome(expected, actual, budget) {
    :matched(found) => found.bindings.map((label, key) => "{label}={key}").sorted().join(" ")
    :mismatched(_) => "mismatched"
    :undecided => "undecided"
  }
}

test "labels are bound to the generated keys, and rows to their positions" {
  expected = ["users id name: @ann Ann, @bob Bob", "orders id user: @o @bob"]
  actual = ["orders user id made: 7 31 today", "users id name: 7 Bob, 9 Ann"]
  expect bound(expected, actual) == "ann=9 bob=7 o=31"
  expect outcome(expected, actual) is :matched(found) and found.rows == [[1, 0], [0]]
}

test "nothing matches nothing" {
  expect bound([], []) == ""
  expect bound(["users id:"], ["users id:"]) == ""
  expect bound(["users id:"], ["users id: 1"]) == "mismatched"
}

test "two labels can't share a key in one table, but can in two" {
  expect bound(["users id: @a, @b"], ["users id: 1"]) == "mismatched"
  expect bound(["users id: @a, @b", "notes user: @a, @b"], ["users id: 1, 2", "notes user: 1, 1"])
    == "mismatched"
  expect bound(["users id: @a", "orders id: @b"], ["users id: 1", "orders id: 1"]) == "a=1 b=1"
}

test "a label can't take a key that another row spells out" {
  expect bound(["users id: 1, @a"], ["users id: 1, 2"]) == "a=2"
  expect bound(["users id: 1, @a", "notes user: @a"], ["users id: 1, 2", "notes user: 1"])
    == "mismatched"
}

test "a label means one key everywhere, even as the key of two tables" {
  expected = ["users id name: @a Ann, @b Bob", "profiles id: @b"]
  expect bound(expected, ["users id name: 1 Ann, 2 Bob", "profiles id: 2"]) == "a=1 b=2"
  expect bound(expected, ["users id name: 1 Ann, 2 Bob", "profiles id: 1"]) == "mismatched"
}

test "rows without a key are counted" {
  expect bound(["tags word: x, x, y"], ["tags word: y, x, x"]) == ""
  expect bound(["tags word: x, x, y"], ["tags word: y, y, x"]) == "mismatched"
}

test "a number isn't the text that spells it" {
  actual = [ActualTable { name: "t", columns: ["n"], rows: [[:text("7")]] }]
  expect compare([wanted("t n: 7")], actual) is :mismatched(_)
}

test "tables that can't be compared are refused" {
  expect outcome(["notes user: @ann"], ["notes user: 1"]) fails Invalid {
    table_name: "notes",
    fault: :undefined_label("ann"),
  }
}

const ring_of_four = "n id next: @a @b, @b @c, @c @d, @d @a"

test "only backtracking tells one ring from two, so with no budget it's undecided" {
  expect bound([ring_of_four], ["n id next: 1 2, 2 1, 3 4, 4 3"]) == "mismatched"
  expect bound([ring_of_four], ["n id next: 1 2, 2 1, 3 4, 4 3"], 0) == "undecided"
  expect outcome([ring_of_four], ["n id next: 1 3, 2 1, 3 4, 4 2"]) is :matched(_)
  expect bound([ring_of_four], ["n id next: 1 3, 2 1, 3 4, 4 2"], 0) == "undecided"
}

test "what needs no guess is decided with no budget" {
  expected = ["n id next: @a @b, @b -"]
  expect bound(expected, ["n id next: 1 -, 2 1"], 0) == "a=2 b=1"
  expect bound(expected, ["n id next: 1 -, 2 2"], 0) == "mismatched"
}

// Keys 1 to 3 are in both tables, so no count tells which rows `likes` refers to.
test "rows that nothing refers to aren't guessed before the references are followed" {
  expected = [
    "posts id: @a, @b, @c, @d, @e, @f, @g, @h",
    "photos id: @p, @q, @r, @s, @t, @u, @v, @w",
    "likes item: @h, @h, @h, @w, @w, @v",
  ]

  keys = "1, 2, 3, 4, 5, 6, 7, 8"
  actual = ["posts id: {keys}", "photos id: {keys}", "likes item: 1, 2, 2, 3, 3, 3"]
  expect outcome(expected, actual.map(text => text[..]), 5_000) is :matched(_)
}

fn differences(expected: [Str], actual: [Str]) -> Text { "{mismatch(outcome(expected, actual))}" }

test "a miswired reference is shown with both labels" {
  expected = ["users id name: @ann Ann, @bob Bob", "orders id user total: @o @ann 5, @p @bob 6"]
  actual = ["users id name: 7 Bob, 9 Ann", "orders id user total: 1 7 6, 2 7 5"]
  expect differences(expected, actual)
    == "orders <o> (actual row 1): user should refer to <ann> = 9, but is <bob> = 7"
}

test "swapped references are shown as references, even if two wrong names would be fewer" {
  expected = ["users id name: @ann Ann, @bob Bob", "notes user n: @ann 1, @ann 2, @bob 3"]
  actual = ["users id name: 1 Ann, 2 Bob", "notes user n: 2 1, 2 2, 1 3"]
  partial = mismatch(outcome(expected, actual))
  expect partial.miswired.map(each => each.label) == ["ann", "ann", "bob"]
  expect partial.wrong_values.is_empty()
}

test "a wrong value doesn't spoil the references to its row" {
  expected = ["users id name: @ann Ann", "notes user: @ann, @ann"]
  expect differences(expected, ["users id name: 4 Anne", "notes user: 4, 4"])
    == `users <ann> (actual row 0): name should be "Ann", but is "Anne"`
}

test "missing and unexpected rows are shown, with the references that they leave dangling" {
  expected = ["users id name: @ann Ann", "notes user: @ann"]
  expect differences(expected, ["users id name:", "notes user: 4"]).lines() == [
    "notes row 0 (actual row 0): user should refer to <ann>, which is missing, but is 4",
    `users: expected row 0 is missing: [<ann>, "Ann"]`,
  ]

  expect differences(expected, ["users id name: 4 Ann", "notes user: -, 4"])
    == "notes: actual row 0 wasn't expected: [null]"
}

test "even a partial match doesn't give two labels of one table the same key" {
  expected = ["users id: @a", "profiles id bio: @a x, @b y"]
  actual = ["users id: 1", "profiles id bio: 1 y, 2 x"]
  partial = mismatch(outcome(expected, actual))
  expect partial.bindings == Map.of_pairs([("b", Value.int(1))])
}

test "the differences never show one label with two keys" {
  expected = ["users id: @a", "profiles id bio: @a x, @b y", "notes profile: @b"]
  actual = ["users id: 1", "profiles id bio: 2 x, 3 y", "notes profile: 2"]
  expect differences(expected, actual).lines() == [
    "profiles <a> (actual row 0): id should refer to <a> = 1, but is 2",
    "notes row 0 (actual row 0): profile should refer to <b> = 3, but is 2",
  ]
}

test "expect_match succeeds only for a match" {
  expected = [wanted(ring_of_four)]
  ring = [stored("n id next: 1 3, 2 1, 3 4, 4 2")]
  expect expect_match(expected, ring).size == 4
  expect expect_match(expected, ring, 0) fails NoMatch.undecided(0)
  expect expect_match(expected, [stored("n id next: 1 2, 2 1, 3 4, 4 3")]) fails NoMatch.mismatched(
    _
  )
}

test "expect_match returns the key of each label" {
  expected = [wanted("users id name: @ann Ann, @bob Bob"), wanted("orders id user: @o @bob")]
  actual = [stored("users id name: 8 Bob, 9 Ann"), stored("orders id user: x1 8")]
  expect expect_match(expected, actual)
    == Map.of_pairs([("ann", Value.int(9)), ("bob", :int(8)), ("o", :text("x1"))])
}

test "expect_match passes on a refusal" {
  expect expect_match([wanted("users id: @ann")], []) fails Invalid {
    table_name: "users",
    fault: :missing_table,
  }
}

test "expect_match says what's wrong" {
  _ = expect_match([wanted("tags word: x")], [stored("tags word:")]) catch e {
    expect "{e}" == "the tables don't match:\ntags: expected row 0 is missing: [\"x\"]"
    return
  }

  panic("it should fail")
}

test "the search for a partial match only gets what's left of the budget" {
  actual = ["n id next: 1 2, 2 1, 3 4, 4 3"]
  budget = unlimited_search([wanted(ring_of_four)], actual.map(stored)).budget_needed
  expect outcome([ring_of_four], actual, budget - 1) is :undecided
  expect outcome([ring_of_four], actual, budget) is :mismatched(hurried) and not hurried.is_best
  expect outcome([ring_of_four], actual) is :mismatched(best) and best.is_best
}

test "running out of budget is put in words" {
  expect "{NoMatch.undecided(5)}" == "undecided: the search used up its budget of 5 steps"

  expected = ["orders id: @a, @b", "lines order sku: @a w, @a x, @b y, @b z"]
  actual = ["orders id: 1, 2", "lines order sku: 1 w, 2 x, 1 y, 2 z"]
  partial = mismatch(outcome(expected, actual, 0))
  expect "{partial}".lines().last()
    == "There's no match, but a larger budget may find a closer one."
}
