// Finds the partial match with the lowest cost.
//
// Every pairing is of one of two kinds: it pairs as many rows with look-alikes as any can, or it
// pairs fewer. The first kind is much quicker to search, and often all that's needed. A pairing is
// the best if the searches of both kinds have ended, so that's when `is_best` is true.
//
// Guesses give the searches a cost to beat, and are what's shown if the budget runs out. No search
// relies on a guess being good, so a bad one can't make `is_best` wrong.

import ../guesses/blind { pair_blindly }
import ../guesses/greedy { pair_greedily }
import ../guesses/repairs { list_repairs, match_after_repair }
import ../guesses/trades { trade_partners }
import ../input/problem { Problem }
import ../search/budget { Budget }
import ../search/search { Verdict }
import ./branch_and_bound { Region, improve }
import ./cost { Cost }
import ./pairing { Pairing }

// `is_best` is false if the budget wasn't enough to rule out every better pairing.
pub data Closest { pairing: Pairing, is_best: Bool }

// `verdict` is that of the search for a match. Even a match is only a partial one if the old rows
// that were set aside are damaged.
pub fn find_closest(
  problem: Problem,
  edit budget: Budget,
  verdict: Verdict = :impossible,
) -> Closest {
  if verdict is :found(partners) {
    return Closest { pairing: Pairing.of_partners(problem, partners), is_best: true }
  }

  var pairing = pair_greedily(problem)
  floors = Floors(problem, may_match: verdict is :out_of_budget)
  is_best = search_most_alike(problem, edit pairing, floors, edit budget)
    and search_fewer_alike(problem, edit pairing, floors, edit budget)
  drop_unrelated_pairs(problem, edit pairing)
  Closest { pairing, is_best }
}

// The least that a pairing can cost, by what's known of it.
type Floors {
  // What's wrong however the rows are paired.
  forced: Cost,
  // That, and one wrong cell if nothing is forced but there's known to be no match.
  overall: Cost,
  // With more than a lone fault, which is at most one wrong cell beyond those that are forced.
  several_faults: Cost,
  // With fewer look-alikes than it could have.
  fewer_alike: Cost,
}

fn Floors.new(problem: Problem, may_match: Bool) -> Floors {
  forced = Pairing(problem).cost()

  // With a look-alike for every row and no wrong cell, it would be a match.
  has_look_alikes = problem.look_counts.all(count => count.surplus() == 0)
  needs_a_wrong_cell = has_look_alikes and forced.mistakes == 0 and not may_match
  Floors {
    forced,
    overall: if needs_a_wrong_cell { forced.plus_cells(1) } else { forced },
    several_faults: Cost { ..forced.plus_cells(2), mistakes: forced.mistakes + 1 },
    fewer_alike: forced.plus_unlike_rows(1),
  }
}

// Returns true if no pairing with the most look-alikes beats the one that it leaves. It covers
// those with a lone fault, and then the rest.
fn search_most_alike(
  problem: Problem,
  edit pairing: Pairing,
  floors: Floors,
  edit budget: Budget,
) -> Bool {
  has_covered_lone_faults = search_lone_faults(problem, edit pairing, floors, edit budget)

  // This guess may part rows that the search below leaves alone, so that only gets its cost to
  // beat.
  guess = guess_fewer_alike(problem, pairing, floors)
  rest = Region { scope: :most_alike, floor: floors.several_faults, ceiling: guess?.cost() }
  has_covered_all = has_covered_lone_faults and improve(problem, edit pairing, rest, edit budget)
  if take guess is some(other) { keep_cheaper(edit pairing, other) }
  has_covered_all
}

// Returns true if no pairing with the most look-alikes and a lone fault beats the one that it
// leaves. If the search doesn't end soon, it's likely to take the whole budget, so repairs get up
// to half of that first.
fn search_lone_faults(
  problem: Problem,
  edit pairing: Pairing,
  floors: Floors,
  edit budget: Budget,
) -> Bool {
  region = Region { scope: :most_alike, floor: floors.overall, ceiling: floors.several_faults }
  repairs = if pairing.cost() > region.floor { list_repairs(problem, budget.left / 2) } else { [] }
  if not repairs.is_empty() {
    has_ended = budget.lend(100, (edit share) => improve(problem, edit pairing, region, edit share))
    if has_ended { return true }

    found = budget.lend(2, (edit share) => match_after_repair(problem, repairs, edit share))
    if found is some(partners) {
      keep_cheaper(edit pairing, Pairing.of_partners(problem, partners))
    }
  }

  improve(problem, edit pairing, region, edit budget)
}

// Returns a pairing that may have parted look-alikes, or none if that couldn't be any better. It
// uses no budget.
fn guess_fewer_alike(problem: Problem, pairing: Pairing, floors: Floors) -> Pairing? {
  if pairing.cost() <= floors.fewer_alike { return none }

  var guess = copy pairing
  if pair_blindly(problem) is some(blind) { keep_cheaper(edit guess, blind) }
  trade_partners(problem, edit guess)
  guess
}

// Returns true if no pairing at all beats the one that it leaves. None with the most look-alikes
// may beat the one that it's given.
fn search_fewer_alike(
  problem: Problem,
  edit pairing: Pairing,
  floors: Floors,
  edit budget: Budget,
) -> Bool {
  floor = floors.fewer_alike

  // It never pays to part look-alikes in an unlinked table, so the last search leaves those alone.
  // They're at their best already if this pairing has the most look-alikes. If it's a guess with
  // fewer, each is searched by itself, since no other table has a say in how it's best paired.
  if pairing.cost().unlike_rows > floors.forced.unlike_rows {
    for table_id in faulty_unlinked_tables(problem, pairing) {
      region = Region { scope: :most_alike_in(table_id), floor }
      if not improve(problem, edit pairing, region, edit budget) { return false }
    }
  }

  improve(problem, edit pairing, Region { scope: :all_pairings, floor }, edit budget)
}

fn faulty_unlinked_tables(problem: Problem, pairing: Pairing) -> Set<Int> {
  linked = problem.linked_tables()
  var faulty = Set<Int>()
  for row, expected in problem.expected {
    if not linked[expected.table_id] and not pairing.is_with_look_alike(problem, row) {
      faulty.add(expected.table_id)
    }
  }

  faulty
}

fn keep_cheaper(edit pairing: Pairing, take other: Pairing) {
  if other.cost() < pairing.cost() { pairing = other }
}

// Two rows with nothing in common are clearer as a missing row and an unexpected one. This has to
// come after the search, since a missing row can split one mistake into several.
fn drop_unrelated_pairs(problem: Problem, edit pairing: Pairing) {
  for row, expected in problem.expected {
    partner = pairing.partner(row) else continue
    if problem.actual[partner].look == expected.look or problem.pinned.has(row) { continue }

    wrong_count = pairing.wrong_count
    pairing.reopen(problem, row)
    pairing.decide(problem, row, :missing)
    if pairing.wrong_count > wrong_count {
      pairing.reopen(problem, row)
      pairing.decide(problem, row, :paired(partner))
    }
  }
}
