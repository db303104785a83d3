import ../samples { problem_of }

const chain = "n id v next: @a 0 @b, @b 0 @c, @c 0 @d, @d 0 -"

// Returns the actual row for each of <a> to <d>.
fn partners(actual: Str, steps: Size = 10_000) -> List<Int>? {
  problem = problem_of([chain], ["n id v next: {actual}"])
  var budget = Budget(steps)
  match_after_repair(problem, list_repairs(problem, steps), edit budget)
}

test "a wrong value, a lost reference and one to no row are each put right" {
  actual =
    each("1 0 2, 2 5 3, 3 0 4, 4 0 -", "1 0 2, 2 0 -, 3 0 4, 4 0 -", "1 0 2, 2 0 9, 3 0 4, 4 0 -")

  expect partners(actual) is some(found) and found.sorted() == [0, 1, 2, 3]
}

test "so is a reference that moves without changing how the counts are spread" {
  expect partners("1 0 2, 2 0 1, 3 0 4, 4 0 -") is not none
}

test "two wrong cells aren't" {
  expect partners(each("1 5 2, 2 5 3, 3 0 4, 4 0 -", "1 0 9, 2 0 9, 3 0 4, 4 0 -")) is none
}

test "none is listed if the budget is too small to try them all" {
  problem = problem_of([chain], ["n id v next: 1 0 2, 2 0 9, 3 0 4, 4 0 -"])
  expect list_repairs(problem, 10_000).size == 2
  expect list_repairs(problem, 2 * steps_per_repair(problem) - 1).is_empty()
}
