// Tries every pairing in a region, apart from those that can be seen to cost too much.

import ../input/problem { Problem }
import ../search/budget { Budget }
import ./cost { Cost }
import ./pairing { Fate, Pairing }

// The pairings that one search covers, which are those in its scope that cost less than `ceiling`.
// The caller has to know that none of them is both better than its own and cheaper than `floor`,
// since the search ends as soon as it gets down to that.
pub data Region { scope: Scope, floor: Cost, ceiling: Cost? = none }

pub type Scope =
  // Those that pair as many rows with look-alikes as any pairing can.
  | most_alike
  // The same within one table. The rows of the others stay as they are.
  | most_alike_in(Int)
  // Any pairing of the linked tables. The rows of the others stay as they are.
  | all_pairings

// Changes to the best pairing that it finds in the region, if that's better. Returns true if it
// covered the whole region, so that none there beats the pairing that it leaves.
pub fn improve(
  problem: Problem,
  edit pairing: Pairing,
  region: Region,
  edit budget: Budget,
) -> Bool {
  to_beat = min(pairing.cost(), region.ceiling else pairing.cost())
  if to_beat <= region.floor { return true }

  rows = region.scope.rows_to_search(problem, pairing)
  if rows.is_empty() { return true }
  if budget.is_spent() { return false }

  best = rows.map(row => pairing.fates[row])
  for row in rows { pairing.reopen(problem, row) }
  free = FreeRows(problem, pairing, region.scope)
  var walk = Walk { region, rows, free, best, to_beat }
  while not walk.has_ended() and not walk.is_hopeless and not budget.is_spent() {
    walk.step(problem, edit pairing, edit budget)
  }

  walk.go_to_best(problem, edit pairing)
  walk.has_ended()
}

// A search in progress, which decides `rows` in order and backtracks. A whole budget may be spent
// in its `step`, so that's inlined.
type Walk {
  region: Region,
  rows: List<Int>,
  free: FreeRows,
  // The best fates so far for `rows`, and the cost that others have to get below.
  best: List<Fate>,
  to_beat: Cost,
  // How many fates have been tried for each decided row, and then for the row that's being tried.
  tried: List<Int> = [0],
  // Whether the budget has turned out to be plainly too small.
  is_hopeless: Bool = false,
}

fn Walk.has_ended(self) -> Bool { @tried.is_empty() or @to_beat <= @region.floor }

// Tries the current row's next fate, and goes on to the next row if the pairing may still win.
inline fn Walk.step(edit self, problem: Problem, edit pairing: Pairing, edit budget: Budget) {
  row = @rows[@tried.size - 1]
  budget.spend(1)
  if pairing.fates[row] is not :open { pairing.reopen(problem, row) }
  fate = @next_fate(problem, pairing, row, budget) else return

  cell_count = problem.expected[row].cells.size + pairing.referrers[row].size
  budget.spend(@region.scope.steps_per_cell() * cell_count)
  if fate is :paired(partner) and pairing.least_cost_with(problem, row, partner) >= @to_beat {
    return
  }

  pairing.decide(problem, row, fate)
  if pairing.cost() >= @to_beat { return }

  if @tried.size < @rows.size {
    @tried.push(0)
  } else {
    @best = @rows.map(each => pairing.fates[each])
    @to_beat = pairing.cost()
    budget.spend(@rows.size)
  }
}

// Moves on to the current row's next fate, and returns it if it's worth weighing. After the last
// one, it goes back to the row before.
inline fn Walk.next_fate(
  edit self,
  problem: Problem,
  pairing: Pairing,
  row: Int,
  budget: Budget,
) -> Fate? {
  depth = @tried.size - 1
  expected = problem.expected[row]
  is_left_over = pairing.leftovers.surplus[expected.look] > 0
  may_part = @region.scope is :all_pairings
    and not is_left_over
    and cost_of_parting(pairing, expected.table_id) < @to_beat

  // Each row that it could take sends another through the whole table. If the budget is too small
  // for that, spending it would only make the report slower.
  if may_part and @free.unlike[expected.table_id].size.pow(2) > budget.left {
    @is_hopeless = true
    return none
  }

  fate = @free.option(problem, row, @tried[depth], is_left_over or may_part) else {
    @tried.truncate(depth)
    return none
  }

  is_repeat = @free.is_repeat(problem, row, @tried[depth], fate)
  @tried[depth] += 1
  if is_repeat or not @region.scope.allows(problem, pairing, row, fate) { none } else { fate }
}

fn Walk.go_to_best(self, problem: Problem, edit pairing: Pairing) {
  for row in @rows {
    if pairing.fates[row] is not :open { pairing.reopen(problem, row) }
  }

  for at, row in @rows { pairing.decide(problem, row, @best[at]) }
}

// Returns the least that it would cost for a row that isn't left over to go without a look-alike.
fn cost_of_parting(pairing: Pairing, table_id: Int) -> Cost {
  // With no leftovers, the row that it takes is another's look-alike.
  pairing.cost().plus_unlike_rows(if pairing.leftovers.are_in(table_id) { 1 } else { 2 })
}

// A search of all pairings pays for all three visits to a cell: to weigh it, to count it and to
// take it out. It runs even on large tables of distinct rows, whose reports are otherwise the
// quickest.
fn Scope.steps_per_cell(self) -> Size {
  if self is :all_pairings { 3 } else { 1 }
}

fn Scope.allows(self, problem: Problem, pairing: Pairing, row: Int, fate: Fate) -> Bool {
  if self is not :all_pairings { return pairing.keeps_most_alike(problem, row, fate) }

  // To be missing is never better than to take a row that would be left unexpected.
  if fate is :missing {
    return pairing.leftovers.lacks_room(problem.expected[row].table_id)
  }

  pairing.allows(problem, row, fate)
}

// Returns the rows whose fates a search has to choose, in the order that it should.
fn Scope.rows_to_search(self, problem: Problem, pairing: Pairing) -> List<Int> {
  rows = match self {
    :most_alike => rows_with_a_choice(problem)
    :most_alike_in(table_id) =>
      rows_with_a_choice(problem).filter(row => problem.expected[row].table_id == table_id)
    :all_pairings => {
      linked = problem.linked_tables()
      faults_first(problem, pairing).filter(row => linked[problem.expected[row].table_id])
    }
  }

  rows.filter(row => not problem.pinned.has(row))
}

// Leaves out each row that has to take its one look-alike, if the most look-alikes are to be
// paired.
fn rows_with_a_choice(problem: Problem) -> List<Int> {
  rows = List.filled_by(problem.expected.size, row => row)
  rows.filter(row => not problem.is_one_of_a_kind(problem.expected[row].look))
}

// Returns all the expected rows. Once those at the faults are decided, the rest have few mistakes
// to spare, and so few fates.
fn faults_first(problem: Problem, pairing: Pairing) -> List<Int> {
  var ordered = Set<Int>()
  for row, expected in problem.expected {
    for column, want in expected.cells {
      if not pairing.is_wrong(problem, row, column) { continue }
      if want is :key_of(home) { ordered.add(home) }
      ordered.add(row)
    }
  }

  for row in 0..problem.expected.size { ordered.add(row) }
  ordered.keys()
}

// The actual rows that have no partner. `unlike` has, for each table, those that a row of another
// look may take.
type FreeRows { by_look: List<List<Int>>, unlike: List<List<Int>> }

fn FreeRows.new(problem: Problem, pairing: Pairing, scope: Scope) -> FreeRows {
  var by_look = List.filled(problem.looks.size, List<Int>())
  var unlike = List.filled(problem.tables.size, List<Int>())
  for at, actual in problem.actual {
    if pairing.owners[at] is not none { continue }
    by_look[actual.look].push(at)
    if scope is :all_pairings or pairing.leftovers.surplus[actual.look] < 0 {
      unlike[actual.table_id].push(at)
    }
  }

  FreeRows { by_look, unlike }
}

// Returns the nth fate to try for an open row, or none after the last.
fn FreeRows.option(self, problem: Problem, row: Int, n: Int, may_be_unlike: Bool) -> Fate? {
  expected = problem.expected[row]
  alike = @by_look[expected.look]
  if n < alike.size { return :paired(alike[n]) }
  if not may_be_unlike { return none }
  if n == alike.size { return :missing }
  :paired(try @unlike[expected.table_id].get(n - alike.size - 1))
}

// Whether the nth fate is a look-alike that has come up again among all the rows of its table.
fn FreeRows.is_repeat(self, problem: Problem, row: Int, n: Int, fate: Fate) -> Bool {
  look = problem.expected[row].look
  n >= @by_look[look].size and fate is :paired(partner) and problem.actual[partner].look == look
}
