import ../samples { problem_of }

fn verdict(problem: Problem, steps: Size) -> Verdict {
  var budget = Budget(steps)
  find_match(problem, edit budget)
}

const two_pairs = "n id next: @a @b, @b @a, @c @d, @d @c"

test "one step less than a search needs leaves it undecided" {
  problem = problem_of(
    [two_pairs],
    [each("n id next: 1 2, 2 1, 3 4, 4 3", "n id next: 1 2, 2 3, 3 4, 4 1")],
  )
  ending = search_to_the_end(problem)
  expect verdict(problem, ending.budget_needed) == ending.verdict
  expect verdict(problem, ending.budget_needed - 1) == :out_of_budget
}

test "a guess is charged for the rows and references that it visits" {
  // The first guess settles two rows on each side, and each has a reference in and one out.
  problem = problem_of([two_pairs], ["n id next: 1 2, 2 1, 3 4, 4 3"])
  expect verdict(problem, 12) == :out_of_budget

  var budget = Budget(100)
  expect find_match(problem, edit budget) is :found(_)

  // That's two such guesses, and a step to pass over each expected row once it's settled.
  expect budget.left == 100 - (2 * 12 + 4)
}

test "the verdict of a guess that overruns the budget stands" {
  var budget = Budget(1)
  expect find_match(problem_of(["n id: @a, @b"], ["n id: 1, 2"]), edit budget) is :found(_)
  expect budget.is_spent()
}
