// Improves a pairing in about linear time, by moving rows to where their references lead.
//
// The greedy pairing trusts values, so wrong ones that look like another row's get references
// blamed. Here a row takes the partner that fits it best, whatever its look. The row that had that
// partner takes another, and their neighbors follow. The moves are only kept if they lower the
// cost.

import ../closest/pairing { Fate, Pairing, leads_to_weigh }
import ../input/problem { Problem }
import ../search/budget { Budget }
import ./holders { Holders }

// The work isn't charged to the caller's budget, and has an allowance of its own. Most of that has
// to be earned, so that a large table that trades don't help isn't much slower to report on.
const base_steps = 200_000
const steps_per_cell = 4
const steps_per_mistake_removed = 100

// A row only follows if it has no more referrers than this for each row that has moved. Otherwise
// one that everything refers to would be read through in every attempt.
const referrers_per_move = 32

// How badly a fate would fit a row, if no other row moved. `mistakes` are in its cells and in those
// that refer to it, and `references` says how many of them are miswired.
type Misfit { mistakes: Int, is_taken: Bool = false, references: Int = 0 }

Misfit is Ordered

type Trader {
  holders: Holders = Holders(),
  allowance: Budget,
  // How many of an attempt's trades are made even if they fit no better, since followers may gain.
  boldness: Int = 0,
  // The rows that are pinned or have a new partner in this round. Nothing may take theirs from
  // them.
  is_fixed: List<Bool> = [],
  // The rows that were moved in this round, even if that was undone. No attempt starts from them.
  was_tried: List<Bool> = [],
  // The rows that this attempt has moved, with their old fates, and those that may want to follow.
  moves: List<(Int, Fate)> = [],
  followers: Set<Int> = Set(),
}

pub fn trade_partners(problem: Problem, edit pairing: Pairing) {
  linked = problem.linked_tables()
  cell_count = problem.expected.sum(row => row.cells.size)
  var trader = Trader { allowance: Budget(base_steps + steps_per_cell * cell_count) }
  for at, actual in problem.actual {
    if linked[actual.table_id] { trader.holders.add(problem, at) }
  }

  all = List.filled_by(problem.expected.size, row => row)
  rows = all.filter(row => linked[problem.expected[row].table_id])
  for boldness in 0..=2 {
    trader.boldness = boldness
    while trader.run_round(problem, edit pairing, rows) {}
  }
}

// Returns true if it lowered the cost. The rows with wrong values go first, or else their neighbors
// would move to suit them where they are.
fn Trader.run_round(edit self, problem: Problem, edit pairing: Pairing, rows: [Int]) -> Bool {
  before = pairing.cost()
  @allowance.spend(rows.size)
  @is_fixed = List.filled(problem.expected.size, false)
  for row, _ in problem.pinned { @is_fixed[row] = true }
  @was_tried = @is_fixed
  for row in rows.sorted_by(each => pairing.is_with_look_alike(problem, each)) {
    if @allowance.is_spent() { return false }
    if not @was_tried[row] and pairing.blame(problem, row) > 0 {
      @attempt(problem, edit pairing, row)
    }
  }

  pairing.cost() < before
}

// Moves a row and those that follow it, and then goes back to where the cost was lowest.
fn Trader.attempt(edit self, problem: Problem, edit pairing: Pairing, first: Int) {
  var lowest = pairing.cost(), kept_count = 0, next = 0, trade_count = 0
  @followers = Set.of([first])
  while next < @followers.size and not @allowance.is_spent() {
    row = @followers.key_at(next)
    next += 1
    is_too_busy = row != first and pairing.referrers[row].size > referrers_per_move * @moves.size
    if @is_fixed[row] or is_too_busy { continue }

    if @trade(problem, edit pairing, row, trade_count < @boldness) { trade_count += 1 }
    if pairing.cost() < lowest {
      earned = steps_per_mistake_removed * (lowest.mistakes - pairing.cost().mistakes)
      @allowance = Budget(@allowance.left + earned)
      lowest = pairing.cost()
      kept_count = @moves.size
    }
  }

  for (row, _) in @moves[kept_count..] { pairing.reopen(problem, row) }
  for (row, fate) in @moves[kept_count..] {
    pairing.decide(problem, row, fate)
    @is_fixed[row] = false
  }

  @moves.clear()
}

// Gives a row the partner that fits it best, and then does so for the row that had that partner,
// until one takes a free row or the fate that the first gave up. Returns false if the first row
// stays where it is.
fn Trader.trade(
  edit self,
  problem: Problem,
  edit pairing: Pairing,
  first: Int,
  is_bold: Bool,
) -> Bool {
  vacated = pairing.fates[first]
  mistakes = @weigh(problem, pairing, first, vacated).mistakes
  if mistakes == 0 { return false }
  to_beat = Misfit { mistakes: if is_bold { Int.max_value() } else { mistakes } }
  var row = first, fate = @better_fate(problem, pairing, first, vacated, to_beat) else return false

  @lift(problem, edit pairing, row)
  while fate is :paired(partner) and pairing.owners[partner] is some(owner) {
    @lift(problem, edit pairing, owner)
    @place(problem, edit pairing, row, fate)
    row = owner
    var closing = @weigh(problem, pairing, row, vacated)
    if is_bold { closing = Misfit { mistakes: closing.mistakes + 1 } }  // It goes on after a tie.
    fate = @better_fate(problem, pairing, row, fate, closing) else vacated
  }

  @place(problem, edit pairing, row, fate)
  true
}

// Reopens a row. The neighbors that agreed with it may want to follow it.
fn Trader.lift(edit self, problem: Problem, edit pairing: Pairing, row: Int) {
  for column, want in problem.expected[row].cells {
    if want is :key_of(home) and not pairing.is_wrong(problem, row, column) { @followers.add(home) }
  }

  for from in pairing.referrers[row] {
    if not pairing.is_wrong(problem, from.row, from.column) { @followers.add(from.row) }
  }

  @moves.push((row, pairing.fates[row]))
  @is_fixed[row] = true
  @was_tried[row] = true
  pairing.reopen(problem, row)
}

// Decides a row. If that splits a bundle's one mistake into several, the rest have to follow.
fn Trader.place(edit self, problem: Problem, edit pairing: Pairing, row: Int, fate: Fate) {
  repeat_count = pairing.bundles.repeat_count
  pairing.decide(problem, row, fate)
  if pairing.bundles.repeat_count >= repeat_count { return }
  for column, want in problem.expected[row].cells {
    :key_of(home) = want else continue
    bundle = pairing.bundles.id_of(row, column)
    @allowance.spend(pairing.referrers[home].size)
    for from in pairing.referrers[home] {
      if pairing.bundles.id_of(from.row, from.column) == bundle { @followers.add(from.row) }
    }
  }
}

// Returns the fate that fits a row best, if any fits it better than `to_beat`.
fn Trader.better_fate(
  edit self,
  problem: Problem,
  pairing: Pairing,
  row: Int,
  old_fate: Fate,
  to_beat: Misfit,
) -> Fate? {
  if @allowance.is_spent() { return none }
  var best: Fate? = none, least = to_beat
  for partner in @options(problem, pairing, row, old_fate) {
    misfit = @weigh(problem, pairing, row, :paired(partner))
    if misfit < least {
      best = :paired(partner)
      least = misfit
    }
  }

  best
}

// Returns partners that would put right something that was wrong with a row's `old_fate`. A row
// with no wrong cell only loses its partner to one whose referrers lead there.
fn Trader.options(
  edit self,
  problem: Problem,
  pairing: Pairing,
  row: Int,
  old_fate: Fate,
) -> Set<Int> {
  led_to = pairing.led_to_by_referrers(problem, row).filter(partner => {
    pairing.owners[partner] is not some(owner) or (owner != row and not @is_fixed[owner])
  })

  var options = Set.of(led_to.first_items(leads_to_weigh)), steps = 0
  expected = problem.expected[row]

  // No value has a negative number.
  cells = expected.cells.map(want => pairing.wanted_value(problem, want) else -1)
  columns = List.filled_by(cells.size, column => column)
  wrong = columns.filter(column => {
    cells[column] >= 0
      and (old_fate is not :paired(before) or problem.actual[before].cells[column] != cells[column])
  })

  @holders.suggest(problem, expected.table_id, cells, edit options, partner => {
    steps += 1
    found = problem.actual[partner].cells
    if not wrong.is_empty() and wrong.all(column => found[column] != cells[column]) { return false }
    owner = pairing.owners[partner] else return true
    owner != row
      and not @is_fixed[owner]
      and columns.any(column => pairing.is_wrong(problem, owner, column))
  })

  @allowance.spend(steps)
  options
}

fn Trader.weigh(edit self, problem: Problem, pairing: Pairing, row: Int, fate: Fate) -> Misfit {
  cells = problem.expected[row].cells
  @allowance.spend(cells.size + pairing.referrers[row].size)
  :paired(partner) = fate else return Misfit {
    mistakes: cells.count(want => want is not :own_key) + pairing.referrers[row].size,
  }

  var values = 0, references = 0
  for column, want in cells {
    found = problem.actual[partner].cells[column]
    match want {
      :own_key => {}
      :value(value) => if found != value { values += 1 }
      :key_of(home) if home == row => if found != problem.key(partner) { references += 1 }
      :key_of(_) => if pairing.wanted_value(problem, want) != found { references += 1 }
    }
  }

  for from in pairing.referrers[row] {
    held = problem.actual[pairing.partner(from.row) else continue].cells[from.column]
    if held != problem.key(partner) and not pairing.bundles.is_repeat(from.row, from.column) {
      references += 1
    }
  }

  Misfit {
    mistakes: values + references,
    is_taken: pairing.owners[partner] is not none,
    references,
  }
}
