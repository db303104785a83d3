import ../samples { problem_of }

fn sample() -> Problem {
  problem_of(
    ["users id name boss: @a Ann @a, @b Bob @a, @c Bob @b, @d Dee -"],
    ["users id name boss: 1 Ann 1, 2 Bob 3, 3 Cy 1, 4 Cy 1"],
  )
}

test "to keep the most alike, a row has to take a look-alike unless it's left over" {
  problem = sample()
  var pairing = Pairing(problem)
  expect pairing.keeps_most_alike(problem, 0, :paired(0))
  expect not pairing.keeps_most_alike(problem, 0, :paired(2))
    and not pairing.keeps_most_alike(problem, 0, :missing)
  expect not pairing.keeps_most_alike(problem, 3, :paired(1))

  // There's one Bob too few, so either Bob may go without, but not both.
  expect pairing.keeps_most_alike(problem, 1, :missing)
    and pairing.keeps_most_alike(problem, 2, :paired(2))
  pairing.decide(problem, 1, :paired(2))
  expect not pairing.keeps_most_alike(problem, 2, :missing)
    and not pairing.keeps_most_alike(problem, 2, :paired(3))
  expect not pairing.keeps_most_alike(problem, 3, :paired(2))
}

test "the running count is the number of wrong cells" (steps: List<(u8, u8)>) {
  problem = sample()
  var pairing = Pairing(problem)
  for (row_pick, fate_pick) in steps {
    row = row_pick % 4
    fate = if fate_pick % 5 == 4 { Fate.missing } else { :paired(fate_pick % 5) }
    if pairing.fates[row] is not :open { pairing.reopen(problem, row) }
    if pairing.keeps_most_alike(problem, row, fate) { pairing.decide(problem, row, fate) }

    wrong = List.filled_by(12, cell => pairing.is_wrong(problem, cell / 3, cell % 3))
    expect pairing.wrong_count == wrong.count(is_wrong => is_wrong)
  }
}

// Pairs the rows in their sorted order, apart from those that are `missing`.
fn mistakes(expected: [Str], actual: [Str], missing: [Int] = []) -> Int {
  problem = problem_of(expected, actual)
  var pairing = Pairing(problem)
  for row in 0..problem.expected.size {
    pairing.decide(problem, row, if missing.has(row) { :missing } else { :paired(row) })
  }

  pairing.cost().mistakes
}

const three_notes = ["users id: @a", "notes n user: 1 @a, 2 @a, 3 @a"]

test "references to a label are one mistake only if they all hold the same wrong value" {
  expect mistakes(three_notes, ["users id: 7", "notes n user: 1 8, 2 8, 3 8"]) == 1
  expect mistakes(three_notes, ["users id: 7", "notes n user: 1 8, 2 8, 3 7"]) == 2
  expect mistakes(three_notes, ["users id: 7", "notes n user: 1 8, 2 8, 3 9"]) == 3
}

test "references count one by one if one is in a missing row, but not if they refer to one" {
  actual = ["users id: 7", "notes n user: 1 8, 2 8, 3 8"]
  expect mistakes(three_notes, actual, [3]) == 4
  expect mistakes(three_notes, actual, [0]) == 1
}

test "each column of each table has its own mistake" {
  expected = ["users id: @a", "notes by to: @a @a, @a @a", "likes by: @a, @a"]
  expect mistakes(expected, ["users id: 7", "notes by to: 8 8, 8 8", "likes by: 8, 8"]) == 3
}

test "a row's reference to itself counts with the others, and a spelled-out key by itself" {
  expect mistakes(["users id boss: @a @a, @b @a"], ["users id boss: 1 8, 2 8"]) == 1
  expect mistakes(["users id boss: 1 1, 2 1"], ["users id boss: 1 8, 2 8"]) == 2
}

test "deciding a row never lowers the cost, and reopening it undoes that" (picks: [u8; 4]) {
  problem = sample()
  var pairing = Pairing(problem)
  expect pairing.cost() == Cost { mistakes: 2, unlike_rows: 2, wrong_cells: 2 }
  for row, pick in picks {
    fate = if pick % 5 < 4 and pairing.owners[pick % 5] is none {
      Fate.paired(pick % 5)
    } else {
      :missing
    }

    before = pairing.cost()
    least = if fate is :paired(partner) {
      pairing.least_cost_with(problem, row, partner)
    } else {
      before
    }

    pairing.decide(problem, row, fate)
    expect pairing.cost() >= before and pairing.cost() >= least
  }

  for row in 0..4 { pairing.reopen(problem, row) }
  expect pairing.cost() == Pairing(problem).cost()
}
