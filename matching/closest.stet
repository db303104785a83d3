// Finds the partial match with the fewest wrong cells, by branch and bound.

import ./budget { Budget }
import ./greedy { pair_greedily }
import ./leftovers { Leftovers }
import ./pairing { Fate, Pairing }
import ./problem { Problem }

// `is_best` is false if the budget ran out before every closer pairing was ruled out.
pub data Closest { pairing: Pairing, is_best: Bool }

// The problem has to be one that has no match.
pub fn find_closest(problem: Problem, edit budget: Budget) -> Closest {
  var pairing = pair_greedily(problem)
  rows = List.filled_by(problem.expected.size, row => row)
  uncertain = rows.filter(row => not problem.is_one_of_a_kind(problem.expected[row].look))
  is_best = improve(problem, edit pairing, uncertain, edit budget)
  drop_unrelated_pairs(problem, edit pairing)
  Closest { pairing, is_best }
}

// The actual rows that have no partner. `leftovers` has, for each table, those whose look has rows
// to spare.
type FreeRows { by_look: List<List<Int>>, leftovers: List<List<Int>> }

fn FreeRows.new(problem: Problem, pairing: Pairing) -> FreeRows {
  var by_look = List.filled(problem.looks.size, List<Int>())
  var leftovers = List.filled(problem.tables.size, List<Int>())
  for at, actual in problem.actual {
    if pairing.owners[at] is not none { continue }
    by_look[actual.look].push(at)
    if pairing.leftovers.surplus[actual.look] < 0 { leftovers[actual.table_id].push(at) }
  }

  FreeRows { by_look, leftovers }
}

// Returns the nth fate to try for an open row, or none after the last.
fn FreeRows.option(self, problem: Problem, pairing: Pairing, row: Int, n: Int) -> Fate? {
  expected = problem.expected[row]
  alike = @by_look[expected.look]
  if n < alike.size { return :paired(alike[n]) }
  if pairing.leftovers.surplus[expected.look] <= 0 { return none }
  if n == alike.size { return :missing }
  :paired(try @leftovers[expected.table_id].get(n - alike.size - 1))
}

// Gives `rows` the best fates that it finds, and leaves the other rows as they are. Returns true if
// there are no better ones.
fn improve(problem: Problem, edit pairing: Pairing, rows: [Int], edit budget: Budget) -> Bool {
  floor = fewest_possible(problem)
  var best = rows.map(row => pairing.fates[row]), best_count = pairing.wrong_count
  for row in rows { pairing.reopen(problem, row) }
  free = FreeRows(problem, pairing)

  // This has an entry for each decided row, and one for the row that's being tried.
  var tried: List<Int> = if rows.is_empty() { [] } else { [0] }
  while not tried.is_empty() and best_count > floor and not budget.is_spent() {
    depth = tried.size - 1
    row = rows[depth]
    budget.spend(1)
    if pairing.fates[row] is not :open { pairing.reopen(problem, row) }
    fate = free.option(problem, pairing, row, tried[depth]) else {
      tried.truncate(depth)
      continue
    }

    tried[depth] += 1
    if not pairing.keeps_most_alike(problem, row, fate) { continue }
    pairing.decide(problem, row, fate)
    budget.spend(problem.expected[row].cells.size + pairing.referrers[row].size)
    if pairing.wrong_count >= best_count { continue }

    if tried.size < rows.size {
      tried.push(0)
    } else {
      best = rows.map(each => pairing.fates[each])
      best_count = pairing.wrong_count
      budget.spend(rows.size)
    }
  }

  for row in rows {
    if pairing.fates[row] is not :open { pairing.reopen(problem, row) }
  }

  for at, row in rows { pairing.decide(problem, row, best[at]) }
  tried.is_empty() or best_count <= floor
}

// Returns a count of wrong cells that no pairing can beat.
fn fewest_possible(problem: Problem) -> Int {
  // With a look-alike for every row and no wrong cell, it would be a match.
  leftovers = Leftovers(problem)
  if leftovers.surplus.all(rows => rows == 0) { 1 } else { leftovers.cell_count }
}

// Two leftover rows with nothing in common are clearer as a missing row and an unexpected one.
fn drop_unrelated_pairs(problem: Problem, edit pairing: Pairing) {
  for row, expected in problem.expected {
    partner = pairing.partner(row) else continue
    if problem.actual[partner].look == expected.look { continue }

    wrong_count = pairing.wrong_count
    pairing.reopen(problem, row)
    pairing.decide(problem, row, :missing)
    if pairing.wrong_count > wrong_count {
      pairing.reopen(problem, row)
      pairing.decide(problem, row, :paired(partner))
    }
  }
}
