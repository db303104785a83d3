import ./samples { problem_of }

fn sample() -> Problem {
  problem_of(
    ["users id name boss: @a Ann @a, @b Bob @a, @c Bob @b, @d Dee -"],
    ["users id name boss: 1 Ann 1, 2 Bob 3, 3 Cy 1, 4 Cy 1"],
  )
}

test "a row has to take a look-alike unless it's left over" {
  problem = sample()
  var pairing = Pairing(problem)
  expect pairing.allows(problem, 0, :paired(0))
  expect not pairing.allows(problem, 0, :paired(2)) and not pairing.allows(problem, 0, :missing)
  expect not pairing.allows(problem, 3, :paired(1))

  // There's one Bob too few, so either Bob may go without, but not both.
  expect pairing.allows(problem, 1, :missing) and pairing.allows(problem, 2, :paired(2))
  pairing.decide(problem, 1, :paired(2))
  expect not pairing.allows(problem, 2, :missing) and not pairing.allows(problem, 2, :paired(3))
  expect not pairing.allows(problem, 3, :paired(2))
}

test "the running count is the number of wrong cells" (steps: List<(u8, u8)>) {
  problem = sample()
  var pairing = Pairing(problem)
  for (row_pick, fate_pick) in steps {
    row = row_pick % 4
    fate = if fate_pick % 5 == 4 { Fate.missing } else { :paired(fate_pick % 5) }
    if pairing.fates[row] is not :open { pairing.reopen(problem, row) }
    if pairing.allows(problem, row, fate) { pairing.decide(problem, row, fate) }

    wrong = List.filled_by(12, cell => pairing.is_wrong(problem, cell / 3, cell % 3))
    expect pairing.wrong_count == wrong.count(is_wrong => is_wrong)
  }
}
