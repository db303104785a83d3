import ../guesses/greedy { pair_greedily }
import ../samples { problem_of }

const everything = Region { scope: :all_pairings, floor: Cost {} }

// Tries every fate for the open rows, which are those from `row` on.
fn least_cost(problem: Problem, edit pairing: Pairing, row: Int) -> Cost {
  if row == problem.expected.size { return pairing.cost() }
  var costs = List<Cost>()
  for fate in List.filled_by(problem.actual.size, at => Fate.paired(at)) + [Fate.missing] {
    if not pairing.allows(problem, row, fate) { continue }
    pairing.decide(problem, row, fate)
    costs.push(least_cost(problem, edit pairing, row + 1))
    pairing.reopen(problem, row)
  }

  costs.min() else panic("a row can always be missing")
}

// Trades solve most small tables first, and so would hide a search that rules out too much.
test "the search of all pairings finds the best with no help from trades" (
  names: [u8; 3],
  notes: [(u8, u8, u8); 3],
  lost: (Bool, Bool),
) {
  users = List.filled_by(if lost.0 { 2 } else { 3 }, at => "{at} {names[at] % 4}").join(",")
  kept = notes.first_items(if lost.1 { 2 } else { 3 })
  cells = kept.map(((from, to, n)) => "{from % 3} {to % 3} {n % 3}").join(",")
  problem = problem_of(
    ["users id name: @a 0, @b 1, @c 2", "notes from to n: @a @b 0, @a @c 1, @b @c 1"],
    ["users id name: {users}", "notes from to n: {cells}"],
  )

  var pairing = pair_greedily(problem), budget = Budget(1_000_000), open = Pairing(problem)
  expect improve(problem, edit pairing, everything, edit budget)
  expect pairing.cost() == least_cost(problem, edit open, 0)
}

test "the search parts two look-alikes where that saves just one mistake" {
  problem = problem_of(
    ["users id name: @a Ann", "notes by to: @a @a"],
    ["users id name: 1 Ann, 2 Bob", "notes by to: 2 2"],
  )

  var pairing = pair_greedily(problem), budget = Budget(1000)
  expect pairing.cost().mistakes == 2
  expect improve(problem, edit pairing, everything, edit budget)
  expect pairing.cost().mistakes == 1
}
