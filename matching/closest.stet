// Finds the partial match with the lowest cost, by branch and bound.

import ./blind { pair_blindly }
import ./budget { Budget }
import ./cost { Cost }
import ./greedy { pair_greedily }
import ./pairing { Fate, Pairing }
import ./problem { Problem }
import ./repairs { list_repairs, match_after_repair }
import ./search { Verdict }
import ./trades { trade_partners }

// `is_best` is false if the budget wasn't enough to rule out every better pairing.
pub data Closest { pairing: Pairing, is_best: Bool }

// `verdict` is that of the search for a match. Even a match is only a partial one if the old rows
// that were set aside are damaged.
pub fn find_closest(
  problem: Problem,
  edit budget: Budget,
  verdict: Verdict = :impossible,
) -> Closest {
  if verdict is :found(partners) {
    return Closest { pairing: pairing_of(problem, partners), is_best: true }
  }

  var pairing = pair_greedily(problem)
  is_best = search_ever_wider(problem, edit pairing, edit budget, verdict is :out_of_budget)
  drop_unrelated_pairs(problem, edit pairing)
  Closest { pairing, is_best }
}

fn pairing_of(problem: Problem, partners: [Int]) -> Pairing {
  var pairing = Pairing(problem)
  for row, partner in partners {
    if not problem.pinned.has(row) { pairing.decide(problem, row, :paired(partner)) }
  }

  pairing
}

// The pairings that a search tries: those that pair the most look-alikes, or all of them.
// The wide one pays for all three visits to a cell: to weigh it, to count it and to take it out.
// It runs even on large tables of distinct rows, whose reports are otherwise the quickest.
table Scope    | steps_per_cell: Size {
  most_alike   | 1
  all_pairings | 3
}

fn Scope.allows(self, problem: Problem, pairing: Pairing, row: Int, fate: Fate) -> Bool {
  if self is :most_alike { return pairing.keeps_most_alike(problem, row, fate) }

  // To be missing is never better than to take a row that would be left unexpected.
  if fate is :missing {
    return pairing.leftovers.lacks_room(problem.expected[row].table_id)
  }

  pairing.allows(problem, row, fate)
}

// Returns true if there's no better pairing than the one that it leaves. A narrow search can end
// where a wide one would use up the budget, and it's often enough.
fn search_ever_wider(
  problem: Problem,
  edit pairing: Pairing,
  edit budget: Budget,
  may_match: Bool,
) -> Bool {
  forced = Pairing(problem).cost()

  // With a look-alike for every row and no wrong cell, it would be a match.
  has_look_alikes = problem.look_counts.all(((expected, actual)) => expected == actual)
  floor = if has_look_alikes and forced.mistakes == 0 and not may_match {
    forced.plus_cells(1)
  } else {
    forced
  }

  // A lone fault is sought first. It has at most one wrong cell beyond those that are forced.
  past_lone = Cost { ..forced.plus_cells(2), mistakes: forced.mistakes + 1 }
  var is_sure = seek_lone_fault(problem, edit pairing, floor, past_lone, edit budget)

  // No pairing with fewer look-alikes costs less than this.
  fewer_alike = forced.plus_unlike_rows(1)
  var traded = copy pairing
  if pairing.cost() > fewer_alike {
    if pair_blindly(problem) is some(blind) and blind.cost() < traded.cost() { traded = blind }
    trade_partners(problem, edit traded)
  }

  // Trades may part rows that a narrow search leaves alone, so it only gets their cost to beat.
  is_sure =
    is_sure and improve(problem, edit pairing, :most_alike, past_lone, traded.cost(), edit budget)
  if traded.cost() < pairing.cost() { pairing = traded }

  // The wide search leaves the unlinked tables alone, so they have to be at their best already. The
  // narrow one has only seen to that in a pairing with the most look-alikes.
  if pairing.cost().unlike_rows > forced.unlike_rows {
    is_sure = is_sure and improve_unlinked_tables(problem, edit pairing, fewer_alike, edit budget)
  }

  is_sure
    and improve(problem, edit pairing, :all_pairings, fewer_alike, pairing.cost(), edit budget)
}

// Does what the narrow search does. If that doesn't end soon, it's likely to take the whole budget,
// so repairs get up to half of it first.
fn seek_lone_fault(
  problem: Problem,
  edit pairing: Pairing,
  floor: Cost,
  ceiling: Cost,
  edit budget: Budget,
) -> Bool {
  repairs = if pairing.cost() > floor { list_repairs(problem, budget.left / 2) } else { [] }
  if not repairs.is_empty() {
    has_ended = budget.lend(100, (edit share) => {
      improve(problem, edit pairing, :most_alike, floor, ceiling, edit share)
    })

    if has_ended { return true }
    found = budget.lend(2, (edit share) => match_after_repair(problem, repairs, edit share))
    if found is some(partners) {
      repaired = pairing_of(problem, partners)
      if repaired.cost() < pairing.cost() { pairing = repaired }
    }
  }

  improve(problem, edit pairing, :most_alike, floor, ceiling, edit budget)
}

// Searches each by itself, since no other table has a say in how its rows are best paired.
fn improve_unlinked_tables(
  problem: Problem,
  edit pairing: Pairing,
  floor: Cost,
  edit budget: Budget,
) -> Bool {
  linked = problem.linked_tables()
  var faulty = Set<Int>()
  for row, expected in problem.expected {
    if not linked[expected.table_id] and not pairing.is_with_look_alike(problem, row) {
      faulty.add(expected.table_id)
    }
  }

  faulty.all(table_id => {
    improve(problem, edit pairing, :most_alike, floor, pairing.cost(), edit budget, table_id)
  })
}

// The actual rows that have no partner. `unlike` has, for each table, those that a row of another
// look may take.
type FreeRows { by_look: List<List<Int>>, unlike: List<List<Int>> }

fn FreeRows.new(problem: Problem, pairing: Pairing, scope: Scope) -> FreeRows {
  var by_look = List.filled(problem.looks.size, List<Int>())
  var unlike = List.filled(problem.tables.size, List<Int>())
  for at, actual in problem.actual {
    if pairing.owners[at] is not none { continue }
    by_look[actual.look].push(at)
    if scope is :all_pairings or pairing.leftovers.surplus[actual.look] < 0 {
      unlike[actual.table_id].push(at)
    }
  }

  FreeRows { by_look, unlike }
}

// Returns the nth fate to try for an open row, or none after the last.
fn FreeRows.option(self, problem: Problem, row: Int, n: Int, may_be_unlike: Bool) -> Fate? {
  expected = problem.expected[row]
  alike = @by_look[expected.look]
  if n < alike.size { return :paired(alike[n]) }
  if not may_be_unlike { return none }
  if n == alike.size { return :missing }
  :paired(try @unlike[expected.table_id].get(n - alike.size - 1))
}

// Whether the nth fate is a look-alike that has come up again among all the rows of its table.
fn FreeRows.is_repeat(self, problem: Problem, row: Int, n: Int, fate: Fate) -> Bool {
  look = problem.expected[row].look
  n >= @by_look[look].size and fate is :paired(partner) and problem.actual[partner].look == look
}

// Returns the least that it would cost for a row that isn't left over to go without a look-alike.
fn cost_of_parting(pairing: Pairing, table_id: Int) -> Cost {
  // With no leftovers, the row that it takes is another's look-alike.
  pairing.cost().plus_unlike_rows(if pairing.leftovers.are_in(table_id) { 1 } else { 2 })
}

// Returns the rows whose fates a search has to choose, in the order that it should.
fn rows_to_search(problem: Problem, pairing: Pairing, scope: Scope) -> List<Int> {
  rows =
    List.filled_by(problem.expected.size, row => row).filter(row => not problem.pinned.has(row))
  if scope is :most_alike {
    return rows.filter(row => not problem.is_one_of_a_kind(problem.expected[row].look))
  }

  // Once the rows at the faults are decided, the rest have few mistakes to spare, and so few fates.
  var ordered = Set<Int>()
  for row, expected in problem.expected {
    for column, want in expected.cells {
      if not pairing.is_wrong(problem, row, column) { continue }
      if want is :key_of(home) { ordered.add(home) }
      ordered.add(row)
    }
  }

  ordered.extend(rows)
  linked = problem.linked_tables()
  ordered.keys()
    .filter(row => linked[problem.expected[row].table_id] and not problem.pinned.has(row))
}

// Changes to the best pairing that it finds, if that's better and costs less than `ceiling`.
// Returns true if it ruled out any other. None in the scope may be better and cost less than
// `floor`. With `only_table`, the rows of the others stay as they are.
fn improve(
  problem: Problem,
  edit pairing: Pairing,
  scope: Scope,
  floor: Cost,
  ceiling: Cost,
  edit budget: Budget,
  only_table: Int? = none,
) -> Bool {
  var to_beat = min(pairing.cost(), ceiling)
  if to_beat <= floor { return true }

  rows = rows_to_search(problem, pairing, scope)
    .filter(row => only_table is none or only_table == problem.expected[row].table_id)
  if rows.is_empty() { return true }
  if budget.is_spent() { return false }

  var best = rows.map(row => pairing.fates[row])
  for row in rows { pairing.reopen(problem, row) }
  free = FreeRows(problem, pairing, scope)

  // This has an entry for each decided row, and one for the row that's being tried.
  var tried: List<Int> = [0]
  while not tried.is_empty() and to_beat > floor and not budget.is_spent() {
    depth = tried.size - 1
    row = rows[depth]
    budget.spend(1)
    if pairing.fates[row] is not :open { pairing.reopen(problem, row) }
    expected = problem.expected[row]
    is_left_over = pairing.leftovers.surplus[expected.look] > 0
    may_part = scope is :all_pairings and cost_of_parting(pairing, expected.table_id) < to_beat

    // Each row that it could take sends another through the whole table. If the budget is too small
    // for that, spending it would only make the report slower.
    if may_part and not is_left_over and free.unlike[expected.table_id].size.pow(2) > budget.left {
      break
    }

    fate = free.option(problem, row, tried[depth], is_left_over or may_part) else {
      tried.truncate(depth)
      continue
    }

    is_repeat = free.is_repeat(problem, row, tried[depth], fate)
    tried[depth] += 1
    if is_repeat or not scope.allows(problem, pairing, row, fate) { continue }
    budget.spend(scope.steps_per_cell * (expected.cells.size + pairing.referrers[row].size))
    if fate is :paired(partner) and pairing.least_cost_with(problem, row, partner) >= to_beat {
      continue
    }

    pairing.decide(problem, row, fate)
    if pairing.cost() >= to_beat { continue }

    if tried.size < rows.size {
      tried.push(0)
    } else {
      best = rows.map(each => pairing.fates[each])
      to_beat = pairing.cost()
      budget.spend(rows.size)
    }
  }

  for row in rows {
    if pairing.fates[row] is not :open { pairing.reopen(problem, row) }
  }

  for at, row in rows { pairing.decide(problem, row, best[at]) }
  tried.is_empty() or to_beat <= floor
}

// Two rows with nothing in common are clearer as a missing row and an unexpected one. This has to
// come after the search, since a missing row can split one mistake into several.
fn drop_unrelated_pairs(problem: Problem, edit pairing: Pairing) {
  for row, expected in problem.expected {
    partner = pairing.partner(row) else continue
    if problem.actual[partner].look == expected.look or problem.pinned.has(row) { continue }

    wrong_count = pairing.wrong_count
    pairing.reopen(problem, row)
    pairing.decide(problem, row, :missing)
    if pairing.wrong_count > wrong_count {
      pairing.reopen(problem, row)
      pairing.decide(problem, row, :paired(partner))
    }
  }
}
