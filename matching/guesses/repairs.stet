// Finds a lone wrong cell by putting each suspect right in turn, and searching for a match.
//
// In an even join, a ring or a balanced tree, the rows all have the same surroundings, so the
// greedy pairing is bound to go astray. But that's also where counting points to just a few
// suspects.

import ../input/problem { Problem, Row, Want }
import ../search/budget { Budget }
import ../search/search { find_match }

// What an actual row might have been.
pub type Repair { at: Int, row: Row<Int> }

// Linking and narrowing the tables again takes about this many steps of a search for each cell.
const steps_per_cell = 20

// The search after one repair may only use this part of what's left, since a wrong one can be far
// harder to rule out than the right one is to confirm.
const shares = 8

// Returns the repairs after which the two sides may match, or none at all if there are too many to
// try in `steps`.
pub fn list_repairs(problem: Problem, steps: Size) -> List<Repair> {
  most = steps / steps_per_repair(problem)
  if most == 0 { return [] }

  looks = List.filled_by(problem.looks.size, look => look)
  lacking = looks.filter(look => problem.look_counts[look].surplus() > 0)
  spare = looks.filter(look => problem.look_counts[look].surplus() < 0)
  if lacking.is_empty() and spare.is_empty() { return reference_repairs(problem, most) }

  ([right], [wrong]) = (lacking, spare) else return []
  value_repairs(problem, wrong, right, most)
}

// Returns the partners in a match of the first repair that has one.
pub fn match_after_repair(problem: Problem, repairs: [Repair], edit budget: Budget) -> List<Int>? {
  steps = steps_per_repair(problem)
  var repaired = copy problem
  for repair in repairs {
    if budget.is_spent() { break }
    budget.spend(steps)
    stored = repaired.replace_actual_row(repair.at, repair.row)
    verdict = budget.lend(shares, (edit share) => find_match(repaired, edit share))
    if verdict is :found(partners) { return partners }
    _ = repaired.replace_actual_row(repair.at, stored)
  }

  none
}

fn steps_per_repair(problem: Problem) -> Int {
  1 + steps_per_cell * problem.expected.sum(row => row.cells.size)
}

// Gives any row of one look the other, if that's a change of one value and evens the two sides.
fn value_repairs(problem: Problem, wrong: Int, right: Int, most: Int) -> List<Repair> {
  if problem.table_of_look(wrong) != problem.table_of_look(right) { return [] }
  counts = problem.look_counts
  if counts[right].surplus() != 1 or counts[wrong].surplus() != -1 { return [] }
  (was, now) = (problem.values_of_look(wrong), problem.values_of_look(right))
  changes = List.filled_by(was.size, n => was[n] != now[n])
  if changes.count(differs => differs) != 1 or counts[wrong].actual > most { return [] }

  // The search only knows plain values by their look.
  var repairs = List<Repair>()
  for at, row in problem.actual {
    if row.look == wrong { repairs.push(Repair { at, row: Row { ..row, look: right } }) }
  }

  repairs
}

// Points one reference elsewhere, in each way that could leave every column even.
fn reference_repairs(problem: Problem, most: Int) -> List<Repair> {
  censuses = take_censuses(problem)
  uneven = censuses.filter(census => census.unevenness() > 0)

  // One wrong cell changes two counts, and so leaves two standings too common and two too rare.
  if uneven.size > 1 or uneven.any(census => census.unevenness() > 4) { return [] }

  var repairs = List<Repair>()
  for census in if uneven.is_empty() { censuses } else { uneven } {
    all_values = census.targets.keys()
    by_standing = all_values.group_by(value => census.standing(value))
    too_rare = all_values.filter(value => census.would_help(value, 1))
    for at, row in problem.actual {
      if row.table_id != census.table_id { continue }
      held = row.cells[census.column]
      (target, count) = census.standing(held)

      // A column stays even if the two values just trade counts.
      values: [Int] = if uneven.is_empty() {
        if by_standing.get((target, count - 1)) is some(next_down) { next_down } else { [] }
      } else if census.would_help(held, -1) {
        too_rare
      } else {
        []
      }

      if repairs.size + values.size > most { return [] }
      for value in values {
        var repaired = copy row
        repaired.cells[census.column] = value
        repairs.push(Repair { at, row: repaired })
      }
    }
  }

  repairs
}

// What a cell refers to, as far as the two sides can be compared without pairing them.
type Target = row_of_look(Int) | value(Int)

// A target, and how many cells of a column refer to it.
type Standing = (Target, Int)

// One column of references. It's even if each standing is as common on one side as on the other.
type Census {
  table_id: Int,
  column: Int,
  // How many of its cells want each thing, and how many hold each value.
  wanted: Map<Want, Int> = Map(),
  held: Map<Int, Int> = Map(),
  // What each value that it could rightly hold would refer to.
  targets: Map<Int, Target> = Map(),
  // How much commoner each standing is on the expected side, leaving out those with a count of 0.
  surplus: Map<Standing, Int> = Map(),
}

fn take_censuses(problem: Problem) -> List<Census> {
  var censuses = Map<(Int, Int), Census>()
  for row in problem.expected {
    layout = problem.tables[row.table_id]
    for column, want in row.cells {
      if not layout.holds_references(column) { continue }
      table_id = row.table_id
      edit census = censuses.get_or_insert((table_id, column), Census { table_id, column })
      census.wanted.increment(want)
    }
  }

  for row in problem.actual {
    for column, value in row.cells {
      if edit censuses.get((row.table_id, column)) is some(census) { census.held.increment(value) }
    }
  }

  for _, edit census in censuses { census.compare_sides(problem) }
  censuses.values()
}

fn Census.compare_sides(edit self, problem: Problem) {
  var table_ids = List<Int>()
  for want, count in @wanted {
    if want is :value(value) {
      @targets[value] = :value(value)
      @surplus.get_or_insert((:value(value), count), 0) += 1
    } else if want is :key_of(home) {
      table_ids.push_unique(problem.expected[home].table_id)
      @surplus.get_or_insert((:row_of_look(problem.expected[home].look), count), 0) += 1
    }
  }

  for table_id in table_ids {
    for key, at in problem.tables[table_id].row_by_key {
      if not @targets.has(key) { @targets[key] = :row_of_look(problem.actual[at].look) }
    }
  }

  for value in @held.keys() { @surplus.get_or_insert(@standing(value), 0) -= 1 }
}

fn Census.standing(self, value: Int) -> Standing {
  (@targets.get(value) else :value(value), @held.get(value) else 0)
}

fn Census.unevenness(self) -> Int { @surplus.values().sum(count => count.abs()) }

// Whether it would help to even the two sides if `change` more cells held this value.
fn Census.would_help(self, value: Int, change: Int) -> Bool {
  (target, count) = @standing(value)
  (count == 0 or (@surplus.get((target, count)) else 0) < 0)
    and (count + change == 0 or (@surplus.get((target, count + change)) else 0) > 0)
}
