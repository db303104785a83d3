// Finds the partial match with the lowest cost, by branch and bound.

import ./blind { pair_blindly }
import ./branch_and_bound { Region, improve }
import ./budget { Budget }
import ./cost { Cost }
import ./greedy { pair_greedily }
import ./pairing { Pairing }
import ./problem { Problem }
import ./repairs { list_repairs, match_after_repair }
import ./search { Verdict }
import ./trades { trade_partners }

// `is_best` is false if the budget wasn't enough to rule out every better pairing.
pub data Closest { pairing: Pairing, is_best: Bool }

// `verdict` is that of the search for a match. Even a match is only a partial one if the old rows
// that were set aside are damaged.
pub fn find_closest(
  problem: Problem,
  edit budget: Budget,
  verdict: Verdict = :impossible,
) -> Closest {
  if verdict is :found(partners) {
    return Closest { pairing: pairing_of(problem, partners), is_best: true }
  }

  var pairing = pair_greedily(problem)
  is_best = search_ever_wider(problem, edit pairing, edit budget, verdict is :out_of_budget)
  drop_unrelated_pairs(problem, edit pairing)
  Closest { pairing, is_best }
}

fn pairing_of(problem: Problem, partners: [Int]) -> Pairing {
  var pairing = Pairing(problem)
  for row, partner in partners {
    if not problem.pinned.has(row) { pairing.decide(problem, row, :paired(partner)) }
  }

  pairing
}

// Returns true if there's no better pairing than the one that it leaves. A narrow search can end
// where a wide one would use up the budget, and it's often enough.
fn search_ever_wider(
  problem: Problem,
  edit pairing: Pairing,
  edit budget: Budget,
  may_match: Bool,
) -> Bool {
  forced = Pairing(problem).cost()

  // With a look-alike for every row and no wrong cell, it would be a match.
  has_look_alikes = problem.look_counts.all(((expected, actual)) => expected == actual)
  floor = if has_look_alikes and forced.mistakes == 0 and not may_match {
    forced.plus_cells(1)
  } else {
    forced
  }

  // A lone fault is sought first. It has at most one wrong cell beyond those that are forced.
  past_lone = Cost { ..forced.plus_cells(2), mistakes: forced.mistakes + 1 }
  var is_sure = seek_lone_fault(problem, edit pairing, floor, past_lone, edit budget)

  // No pairing with fewer look-alikes costs less than this.
  fewer_alike = forced.plus_unlike_rows(1)
  var traded = copy pairing
  if pairing.cost() > fewer_alike {
    if pair_blindly(problem) is some(blind) and blind.cost() < traded.cost() { traded = blind }
    trade_partners(problem, edit traded)
  }

  // Trades may part rows that a narrow search leaves alone, so it only gets their cost to beat.
  rest = Region { scope: :most_alike, floor: past_lone, ceiling: traded.cost() }
  is_sure = is_sure and improve(problem, edit pairing, rest, edit budget)
  if traded.cost() < pairing.cost() { pairing = traded }

  // The wide search leaves the unlinked tables alone, so they have to be at their best already. The
  // narrow one has only seen to that in a pairing with the most look-alikes.
  if pairing.cost().unlike_rows > forced.unlike_rows {
    is_sure = is_sure and improve_unlinked_tables(problem, edit pairing, fewer_alike, edit budget)
  }

  all = Region { scope: :all_pairings, floor: fewer_alike }
  is_sure and improve(problem, edit pairing, all, edit budget)
}

// Does what the narrow search does. If that doesn't end soon, it's likely to take the whole budget,
// so repairs get up to half of it first.
fn seek_lone_fault(
  problem: Problem,
  edit pairing: Pairing,
  floor: Cost,
  ceiling: Cost,
  edit budget: Budget,
) -> Bool {
  region = Region { scope: :most_alike, floor, ceiling }
  repairs = if pairing.cost() > floor { list_repairs(problem, budget.left / 2) } else { [] }
  if not repairs.is_empty() {
    has_ended =
      budget.lend(100, (edit share) => { improve(problem, edit pairing, region, edit share) })

    if has_ended { return true }
    found = budget.lend(2, (edit share) => match_after_repair(problem, repairs, edit share))
    if found is some(partners) {
      repaired = pairing_of(problem, partners)
      if repaired.cost() < pairing.cost() { pairing = repaired }
    }
  }

  improve(problem, edit pairing, region, edit budget)
}

// Searches each by itself, since no other table has a say in how its rows are best paired.
fn improve_unlinked_tables(
  problem: Problem,
  edit pairing: Pairing,
  floor: Cost,
  edit budget: Budget,
) -> Bool {
  linked = problem.linked_tables()
  var faulty = Set<Int>()
  for row, expected in problem.expected {
    if not linked[expected.table_id] and not pairing.is_with_look_alike(problem, row) {
      faulty.add(expected.table_id)
    }
  }

  faulty.all(table_id => {
    improve(problem, edit pairing, Region { scope: :most_alike_in(table_id), floor }, edit budget)
  })
}

// Two rows with nothing in common are clearer as a missing row and an unexpected one. This has to
// come after the search, since a missing row can split one mistake into several.
fn drop_unrelated_pairs(problem: Problem, edit pairing: Pairing) {
  for row, expected in problem.expected {
    partner = pairing.partner(row) else continue
    if problem.actual[partner].look == expected.look or problem.pinned.has(row) { continue }

    wrong_count = pairing.wrong_count
    pairing.reopen(problem, row)
    pairing.decide(problem, row, :missing)
    if pairing.wrong_count > wrong_count {
      pairing.reopen(problem, row)
      pairing.decide(problem, row, :paired(partner))
    }
  }
}
