// Builds a good partial match in about linear time, without backtracking.
//
// It works outward from the rows that are certain, and always takes the safest pair that's left.
// So the rows at a fault come last, when they can no longer take another row's partner.

import ../closest/pairing { Fate, Pairing, leads_to_weigh }
import ../input/problem { Problem }
import ../search/links { Link }
import ./likeness { Clue, Level, Likeness, magnitude, wiring }
import ./right_columns { pair_by_right_columns }

// What a row may be paired with.
type Standard =
  // A row that's alike and makes no reference wrong, and that a paired neighbor leads to.
  | attached(Level)
  // The same from anywhere, if it's the only row that's alike.
  | only_twin(Level)
  // Or if it isn't. This is how a patch of pairs starts among rows that refer to each other in
  // rings.
  | any_twin(Level)
  // The best row, if its penalty is no more than this, and the row `is_ready`.
  | close(Int)
  | last_resort

// The safest comes first. A row that finds no partner at one stage waits at the next.
const stages: List<Standard> = [
  :attached(:same_surroundings),
  :only_twin(:same_surroundings),
  // In a many-to-many table, one fault is in the surroundings of every row.
  :attached(:same_within_six),
  :only_twin(:same_within_six),
  :attached(:same_within_three),
  :only_twin(:same_within_three),
  :attached(:same_anchors),
  :close(0),
  :close(1),
  :close(2),
  :close(4),
  :close(6),
  :close(8),
  :close(16),
  :close(Int.max_value()),
  :any_twin(:same_surroundings),
  :last_resort,
]

// A wrong cell weighs as much as two referrers that have no counterpart, which is what moving one
// reference makes. Each of those is counted twice.
const wrong_cell_penalty = 4

// Past this many paired neighbors, a row is tried again only when their number has doubled.
const neighbors_that_always_retry = 8

// How many options a row's values may bring. Each is weighed cell by cell, so a wider row mustn't
// bring more of them too.
const enough_by_values = 128

type Greedy {
  pairing: Pairing,
  likeness: Likeness,
  // The rows at each stage. An entry is stale if `stage_of` says that its row has moved.
  waiting: List<List<Int>>,
  stage_of: List<Int>,
  paired_neighbors: List<Int>,
}

pub fn pair_greedily(problem: Problem) -> Pairing {
  var pairing = Pairing(problem)
  pair_certain_rows(problem, edit pairing)
  pair_by_right_columns(problem, edit pairing)
  if not pairing.fates.has(:open) { return pairing }

  likeness = Likeness(problem, pairing)
  var greedy = Greedy {
    pairing,
    likeness,
    waiting: List.filled(stages.size, List<Int>()),
    stage_of: List.filled(problem.expected.size, 0),
    paired_neighbors: List.filled(problem.expected.size, 0),
  }

  for row in 0..problem.expected.size { greedy.wait(row, 0) }
  for row in 0..problem.expected.size {
    if greedy.pairing.fates[row] is not :open and not problem.pinned.has(row) { greedy.follow(row) }
  }

  while greedy.waiting.find_where(rows => not rows.is_empty()) is some(stage) {
    row = greedy.waiting[stage].pop() else panic("the stage has a row")
    if greedy.stage_of[row] != stage or greedy.pairing.fates[row] is not :open { continue }

    if greedy.find_partner(problem, row, stages[stage]) is some(partner) {
      greedy.decide(problem, row, :paired(partner))
    } else if stages[stage] is :last_resort {
      greedy.decide(problem, row, :missing)
    } else {
      greedy.wait(row, stage + 1)
    }
  }

  take greedy.pairing
}

fn pair_certain_rows(problem: Problem, edit pairing: Pairing) {
  var actual_of_look = List.filled(problem.looks.size, 0)
  for at, actual in problem.actual { actual_of_look[actual.look] = at }
  for row, expected in problem.expected {
    if problem.is_one_of_a_kind(expected.look) and not problem.pinned.has(row) {
      pairing.decide(problem, row, :paired(actual_of_look[expected.look]))
    }
  }
}

fn Greedy.wait(edit self, row: Int, stage: Int) {
  @stage_of[row] = stage
  @waiting[stage].push(row)
}

fn Greedy.decide(edit self, problem: Problem, row: Int, fate: Fate) {
  @pairing.decide(problem, row, fate)
  @follow(row)
}

// Gives the neighbors of a decided row another try.
fn Greedy.follow(edit self, row: Int) {
  if @pairing.partner(row) is some(partner) { @likeness.strand_referrers(partner) }
  for end in 0..@likeness.links.by_node[row].size {
    neighbor = @likeness.links.by_node[row][end].node
    if @pairing.fates.get(neighbor) is not some(:open) { continue }

    @paired_neighbors[neighbor] += 1
    count = @paired_neighbors[neighbor]
    if count <= neighbors_that_always_retry or (count & (count - 1)) == 0 { @wait(neighbor, 0) }
  }
}

fn Greedy.find_partner(edit self, problem: Problem, row: Int, standard: Standard) -> Int? {
  match standard {
    :attached(level) => {
      var options = @led_to_by_referrers(problem, row)
      @suggest_by_references(problem, row, level, edit options)
      @best_alike(problem, row, level, options)
    }
    :only_twin(level) | :any_twin(level) => {
      var options = Set<Int>()
      @likeness.suggest(:alike(@likeness.print(row, level)), @pairing, edit options)
      if standard is :only_twin(_) and options.size > 1 { return none }
      @best_alike(problem, row, level, options)
    }
    :close(limit) => if @is_ready(problem, row) { @closest(problem, row, limit) } else { none }
    :last_resort => @closest(problem, row, Int.max_value())
  }
}

// Whether there's enough to choose a row's partner by: all that it refers to is decided, or all
// that refers to it is paired. So a chain is followed toward a fault from both ends.
fn Greedy.is_ready(self, problem: Problem, row: Int) -> Bool {
  referrers = @pairing.referrers[row]
  is_waiting = problem.expected[row].cells.any(want => {
    want is :key_of(home) and home != row and @pairing.fates[home] is :open
  })

  not is_waiting
    or (not referrers.is_empty() and referrers.all(from => @pairing.fates[from.row] is :paired(_)))
}

// Of the options that are alike and make no reference wrong, returns the one with the fewest wrong
// values.
fn Greedy.best_alike(
  edit self,
  problem: Problem,
  row: Int,
  level: Level,
  take options: Set<Int>,
) -> Int? {
  if options.is_empty() { return none }
  @suggest_by_values(problem, row, edit options)

  var best: Int? = none, fewest = Int.max_value()
  for partner in options {
    if not @pairing.keeps_most_alike(problem, row, :paired(partner)) { continue }
    if not @are_alike(problem, row, partner, level) { continue }

    count = wrong_values(problem, row, partner)
    if count >= fewest or @wrong_cells(problem, row, partner) > count { continue }
    if count == 0 { return partner }
    best = partner
    fewest = count
  }

  best
}

// A pair all but commits the open rows that it refers to, so those have to be alike as well.
fn Greedy.are_alike(self, problem: Problem, row: Int, partner: Int, level: Level) -> Bool {
  if not @likeness.are_alike(row, partner, level) { return false }
  for column, want in problem.expected[row].cells {
    if want is :key_of(home) and @pairing.fates[home] is :open {
      target = problem.referent(home, problem.actual[partner].cells[column]) else return false
      if not @likeness.are_alike(home, target, level) { return false }
    }
  }

  true
}

fn Greedy.closest(edit self, problem: Problem, row: Int, limit: Int) -> Int? {
  var options = @led_to_by_referrers(problem, row)
  for level in reverse Level.all { @suggest_by_references(problem, row, level, edit options) }

  // The earliest option wins a tie. If a reference has to be wrong, it's best that it be one that
  // leads to no free row, or else a run of free rows would be cut in two.
  @likeness.suggest(:stranded(@likeness.print(row, :same_look)), @pairing, edit options)
  for level in reverse Level.all {
    @likeness.suggest(:alike(@likeness.print(row, level)), @pairing, edit options)
  }

  for level in [Level.same_look, Level.same_table] {
    size = magnitude(@likeness.links, row)
    for near in size - 1..=size + 1 {
      @likeness.suggest(:sized(@likeness.print(row, level), near), @pairing, edit options)
    }
  }

  @suggest_by_values(problem, row, edit options)

  var best: Int? = none, most = limit
  for partner in options {
    if not @pairing.keeps_most_alike(problem, row, :paired(partner)) { continue }

    var penalty = wrong_cell_penalty * @wrong_cells(problem, row, partner)
    if penalty > most { continue }
    penalty += @likeness.unlike_referrers(row, partner)
    if penalty > most { continue }
    best = partner
    most = penalty - 1
  }

  best
}

fn Greedy.led_to_by_referrers(self, problem: Problem, row: Int) -> Set<Int> {
  targets = @pairing.led_to_by_referrers(problem, row)
  Set.of(targets.filter(target => @pairing.owners[target] is none).first_items(leads_to_weigh))
}

// Suggests rows that refer to the partner of a row that this one refers to.
fn Greedy.suggest_by_references(
  edit self,
  problem: Problem,
  row: Int,
  level: Level,
  edit options: Set<Int>,
) {
  expected = problem.expected[row]
  cells = expected.cells.filter_map(want => match want {
    :own_key => some(0)
    :value(value) => some(value)
    :key_of(home) => @pairing.partner(home).map(target => problem.key(target))
  })

  if cells.size == expected.cells.size {
    clue = Clue.wired(@likeness.print(row, level), wiring(problem, expected.table_id, cells))
    @likeness.suggest(clue, @pairing, edit options)
  }

  for end in 0..@likeness.links.by_node[row].size {
    link = @likeness.links.by_node[row][end]
    if link.is_outgoing() and @pairing.fates.get(link.node) is some(:paired(target)) {
      counterpart = Link { kind: link.kind, node: @likeness.links.first_actual() + target }
      @likeness.suggest(:linked(@likeness.print(row, level), counterpart), @pairing, edit options)
    }
  }
}

// A row that may be left over has to be recognized by its other values.
fn Greedy.suggest_by_values(edit self, problem: Problem, row: Int, edit options: Set<Int>) {
  expected = problem.expected[row]
  if @pairing.leftovers.surplus[expected.look] <= 0 { return }

  var clues = List<Clue>()
  for column, want in expected.cells {
    if want is :value(value) { clues.push(:holds(expected.table_id, column, value)) }
  }

  enough = options.size + enough_by_values
  for clue in @likeness.rarest_first(clues) {
    if options.size >= enough { break }
    @likeness.suggest(clue, @pairing, edit options)
  }

  // Each value may be too common to lead to the right row, so look for many of them together.
  for clue in reverse @likeness.beginnings(problem, expected.look) {
    var agreeing = Set<Int>()
    @likeness.suggest(clue, @pairing, edit agreeing)
    options.add_all(agreeing)
    if not agreeing.is_empty() { return }
  }
}

// Returns the number of plain columns in which two rows differ.
fn wrong_values(problem: Problem, row: Int, partner: Int) -> Int {
  expected = problem.expected[row]
  var count = 0
  for column, is_plain in problem.tables[expected.table_id].is_plain {
    if is_plain and expected.cells[column] != :value(problem.actual[partner].cells[column]) {
      count += 1
    }
  }

  count
}

// Returns how many cells this pair would make wrong. That includes a reference to an open row, if
// what the partner refers to is no longer free.
fn Greedy.wrong_cells(edit self, problem: Problem, row: Int, partner: Int) -> Int {
  var count = @pairing.blame_with(problem, row, partner)
  for column, want in problem.expected[row].cells {
    if want is :key_of(home) and home != row and @pairing.fates[home] is :open {
      target = problem.referent(home, problem.actual[partner].cells[column])
      if target is not some(at) or at == partner or @pairing.owners[at] is not none { count += 1 }
    }
  }

  count
}
