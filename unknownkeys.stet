// Checks stored tables against expected ones that have labels in place of generated keys.

pub module

import ./matching/checks/change_rules
import ./matching/checks/comparable
import ./matching/checks/partial_rules
import ./matching/checks/pick_rules
import ./matching/checks/rules
import ./matching/closest/closest
import ./matching/input/old_rows { Remainder }
import ./matching/input/sorting
import ./matching/input/validation
import ./matching/output/differences
import ./matching/output/report { Reporter }
import ./matching/search/budget { Budget }
import ./matching/search/search
import ./matching/tables

pub type PickFault = validation.PickFault

pub type PickKind = tables.PickKind

pub type Pick = tables.Pick

pub type Value = tables.Value
pub type Cell = tables.Cell
pub type ExpectedTable = tables.ExpectedTable
pub type ActualTable = tables.ActualTable
pub type Snapshot = tables.Snapshot
pub type Bindings = rules.Bindings
pub type Match = rules.Match
pub type PartialMatch = differences.PartialMatch
pub type Place = differences.Place
pub type Miswired = differences.Miswired
pub type WrongValue = differences.WrongValue
pub type MissingRow = differences.MissingRow
pub type UnexpectedRow = differences.UnexpectedRow
pub type ChangedCell = differences.ChangedCell
pub type LostRow = differences.LostRow
pub type Side = tables.Side
pub type Invalid = validation.Invalid
pub type Fault = validation.Fault

// `undecided` means that the budget ran out first, so the tables may or may not match.
pub type Outcome = matched(Match) | mismatched(PartialMatch) | undecided

// Why `expect_match` failed. It holds the differences as text, and not the whole PartialMatch,
// because a failed test prints a failure's contents as they are.
pub type NoMatch = mismatched(Text) | undecided(Size)

pub NoMatch is Shown {
  fn text(self) -> Text {
    match self {
      :mismatched(text) => "the tables don't match:\n{text}"
      :undecided(budget) => "undecided: the search used up its budget of {budget} steps"
    }
  }
}

pub const default_budget = 20_000_000

// Looks for a key for each label that makes the expected rows the same as the actual ones.
//
// `budget` limits the search among look-alikes, in visits to a row, a reference or a cell. Reading
// and narrowing are free, so with a budget of 0 it still decides whatever needs no guess. After a
// mismatch, what's left of it is spent on finding the best partial match.
//
// With a `snapshot` from before the code ran, `expected` only says what should have changed.
//
// The order of the rows doesn't change the verdict. That's claimed in proved.stet.
pub fn compare(
  expected: [ExpectedTable],
  actual: [ActualTable],
  budget: Size = default_budget,
  snapshot: Snapshot? = none,
) -> Outcome fails Invalid {
  // It refuses the tables that can't be compared. Beyond those, it only ever refuses a pick.
  claim if succeeds { comparable.are_comparable(expected, actual, snapshot) }
  claim if fails and comparable.are_comparable(expected, actual, snapshot) {
    fails Invalid { fault: :bad_pick(at, _), .. } and 0 <= at < tables.picks_of(snapshot).size
  }

  claim if succeeds and result is :matched(found) {
    is_match(expected, actual, snapshot, found) and rules.labels_are_apart(expected, found.bindings)
  }

  claim if succeeds and result is :mismatched(partial) {
    rules.labels_are_apart(expected, partial.bindings)
      and partial_rules.bindings_follow_rows(
        expected,
        actual,
        partial.rows,
        partial.bindings,
        tables.picks_of(snapshot),
      )
  }

  // As in a match, a pick's label has the key of its old row, and no other of that table has it.
  claim if succeeds and result is :mismatched(partial) and snapshot is some(before) {
    pick_rules.bindings_follow_picks(expected, before, partial.bindings)
  }

  // Nobody is told that their tables don't match, and then shown nothing that's wrong with them.
  claim if succeeds and result is :mismatched(partial) {
    partial.miswired.size + partial.wrong_values.size > 0
      or partial.missing_rows.size + partial.unexpected_rows.size > 0
      or partial.changed_cells.size + partial.lost_rows.size > 0
  }

  // Damage to the old rows is a mismatch, whatever the budget.
  claim if succeeds { remainder_of(expected, actual, snapshot) returns _ }
  claim if succeeds and remainder_of(expected, actual, snapshot) returns rest {
    rest.damage.is_empty() or (snapshot is not none and result is :mismatched(_))
  }

  // Otherwise it's undecided exactly when the budget is too small for the search to end. Any other
  // outcome is the one that the search reaches with no limit.
  claim if succeeds
      and remainder_of(expected, actual, snapshot) returns rest
      and rest.damage.is_empty()
      and unlimited_search(expected, actual, snapshot) returns ending {
    match result {
      :undecided => budget < ending.budget_needed
      :matched(_) => budget >= ending.budget_needed and ending.verdict is :found(_)
      :mismatched(_) => budget >= ending.budget_needed and ending.verdict is :impossible
    }
  }

  claim if succeeds
      and result is not :undecided
      and remainder_of(expected, actual, snapshot) returns rest
      and rest.damage.is_empty() {
    unlimited_search(expected, actual, snapshot) returns _
  }

  picks = tables.picks_of(snapshot)
  sorted = sorting.validate_and_sort(expected, actual, snapshot)
  Remainder { problem, numbers, damage } = old_rows.set_aside(
    take sorted.tables,
    sorted.old_tables,
    picks,
    tables.reusing_keys_of(snapshot),
  )
  reporter = Reporter { expected, problem, numbers, damage, positions: sorted.positions }
  var allowance = Budget(budget)
  verdict = search.find_match(problem, edit allowance)
  match verdict {
    :found(partners) if damage.is_empty() => {
      found = reporter.describe_match(partners)
      if not confirm_match(expected, actual, snapshot, found) {
        panic("the search found a false match")
      }

      check_bindings(expected, snapshot, found.bindings)

      :matched(found)
    }
    :out_of_budget if damage.is_empty() => :undecided
    else => {
      partial = reporter.describe_mismatch(closest.find_closest(problem, edit allowance, verdict))
      check_bindings(expected, snapshot, partial.bindings)

      if not partial_rules.confirm_bindings(
        expected, actual, partial.rows, partial.bindings, picks,
      ) {
        panic("the bindings aren't those of the paired rows")
      }

      if not differences.shows_a_difference(partial) { panic("the search missed a match") }
      :mismatched(partial)
    }
  }
}

spec fn is_match(
  expected: [ExpectedTable],
  actual: [ActualTable],
  snapshot: Snapshot?,
  found: Match,
) -> Bool {
  before = snapshot else return rules.is_match(expected, actual, found)
  change_rules.is_match_since(before, expected, actual, found)
    and pick_rules.bindings_follow_picks(expected, before, found.bindings)
}

fn confirm_match(
  expected: [ExpectedTable],
  actual: [ActualTable],
  snapshot: Snapshot?,
  found: Match,
) -> Bool {
  before = snapshot else return rules.confirm_match(expected, actual, found)
  change_rules.confirm_match_since(before, expected, actual, found)
}

// Panics unless they keep the rules that hold in a match and a partial match alike.
fn check_bindings(expected: [ExpectedTable], snapshot: Snapshot?, bindings: Bindings) {
  if not rules.confirm_labels_apart(expected, bindings) { panic("two labels share a key") }
  if snapshot is some(before) and not pick_rules.confirm_picks(expected, before, bindings) {
    panic("the bindings don't follow the picks")
  }
}

fn unlimited_search(
  expected: [ExpectedTable],
  actual: [ActualTable],
  snapshot: Snapshot? = none,
) -> search.Ending {
  search.search_to_the_end(remainder_of(expected, actual, snapshot).problem)
}

fn remainder_of(
  expected: [ExpectedTable],
  actual: [ActualTable],
  snapshot: Snapshot?,
) -> Remainder {
  sorted = sorting.validate_and_sort(expected, actual, snapshot)
  old_rows.set_aside(
    take sorted.tables,
    sorted.old_tables,
    tables.picks_of(snapshot),
    tables.reusing_keys_of(snapshot),
  )
}

// Returns the bindings, or fails if the tables don't match or it's undecided whether they do.
pub fn expect_match(
  expected: [ExpectedTable],
  actual: [ActualTable],
  budget: Size = default_budget,
  snapshot: Snapshot? = none,
) -> Bindings fails Invalid | NoMatch {
  // The keys are those of a real match of these tables, and no two in one table are the same.
  claim if succeeds {
    any compare returned :matched(found) {
      identical(result, found.bindings)
        and is_match(expected, actual, snapshot, found)
        and rules.labels_are_apart(expected, result)
    }
  }

  // A match is never refused, and a mismatch and an undecided search are never confused.
  claim compare(expected, actual, budget, snapshot) called and compare.calls.size == 1
  claim every compare returned outcome {
    match outcome {
      :matched(_) => succeeds
      :mismatched(_) => fails NoMatch.mismatched(_)
      :undecided => fails NoMatch.undecided(budget)
    }
  }

  match compare(expected, actual, budget, snapshot) {
    :matched(found) => found.bindings
    :mismatched(partial) => fail NoMatch.mismatched("{partial}")
    :undecided => fail NoMatch.undecided(budget)
  }
}
