import ../samples { problem_of }

fn closest(expected: [Str], actual: [Str], steps: Size = 10_000, old_keys: [Int] = []) -> Closest {
  var budget = Budget(steps)
  find_closest(problem_of(expected, actual, old_keys), edit budget)
}

const orders_and_lines = ["orders id: @a, @b", "lines order sku: @a w, @a x, @b y, @b z"]

test "look-alikes are paired so that the fewest references are wrong" {
  for lines in ["1 w, 1 x, 2 y, 1 z", "2 w, 2 x, 1 y, 2 z"] {
    found = closest(orders_and_lines, ["orders id: 1, 2", "lines order sku: {lines}"])
    expect found.pairing.wrong_count == 1 and found.is_best
  }
}

test "a row with a wrong value is paired with the leftover that's most like it" {
  found = closest(["users name age: Ann 30, Bob 40"], ["users name age: Al 40, Ann 31"])
  expect found.pairing.fates == [:paired(1), :paired(0)]
}

test "leftovers with nothing in common aren't paired" {
  found = closest(["users id name: @a Ann"], ["users id name: 1 Bob"])
  expect found.pairing.fates == [:missing] and found.is_best
}

test "it says so if the budget ran out first" {
  actual = ["orders id: 1, 2", "lines order sku: 1 w, 2 x, 1 y, 2 z"]
  expect not closest(orders_and_lines, actual, 0).is_best
  expect closest(orders_and_lines, actual).is_best
}

test "rows that nothing refers to use up the budget too" {
  // Every pairing has two wrong cells in each row, but it takes hundreds of tries to see that.
  expected = ["t a b: 1 1, 2 2, 3 3, 4 4, 5 5"]
  actual = ["t a b: 0 0, 0 0, 0 0, 0 0, 0 0"]
  expect not closest(expected, actual, 100).is_best
  expect closest(expected, actual).is_best
}

test "trying a row costs a step, and one for each of its cells and each reference to it" {
  problem = problem_of(
    ["users id a b: @u 1 1", "notes user n: @u 1, @u 2"],
    ["users id a b: 7 0 0", "notes user n: 7 1, 7 2"],
  )

  var budget = Budget(100)
  expect find_closest(problem, edit budget).is_best

  // The user is tried as missing and as paired, and a last step finds nothing else to try.
  expect budget.left == 100 - (2 * (1 + 3 + 2) + 1)
}

test "a row with an old key is paired with the row of that key, however they differ" {
  expected = ["users id name age: 1 Ann 30, 2 Bob 40"]
  actual = ["users id name age: 1 Bob 40, 2 Ann 30"]
  expect closest(expected, actual).pairing.fates == [:paired(1), :paired(0)]

  found = closest(expected, actual, old_keys: [1, 2])
  expect found.pairing.fates == [:paired(0), :paired(1)] and found.is_best
}

test "a row with an old key takes no new row, and gives its own to none" {
  expected = ["users id name: 1 Ann, @b Bob", "notes by to: @b @b"]
  lost = closest(expected, ["users id name: 2 Ann", "notes by to: 2 2"], old_keys: [1])
  expect lost.pairing.fates == [:missing, :paired(0), :paired(1)] and lost.is_best

  renamed = closest(expected, ["users id name: 1 Bob", "notes by to: 1 1"], old_keys: [1])
  expect renamed.pairing.fates == [:paired(0), :missing, :paired(1)] and renamed.is_best
}

test "it takes no search to know that what's wrong in a row with an old key has to be" {
  expected = ["users id name age: 1 Ann 30, @b Bob 40, @c Bob 40", "notes by: @b, @c"]
  actual = ["users id name age: 1 Al 31, 2 Bob 40, 3 Bob 40", "notes by: 2, 3"]
  found = closest(expected, actual, 0, old_keys: [1])
  expect found.pairing.wrong_count == 2 and found.is_best
}
