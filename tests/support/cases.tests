// A comparison with a snapshot, written by hand in the notation of matching/samples.tests.

import unknownkeys {
  ActualTable, Bindings, ExpectedTable, Outcome, PartialMatch, Snapshot, Value, compare,
  default_budget, expect_match,
}
import /matching/samples { pick, stored, wanted }
import ./outcomes { mismatch }

pub data Case { snapshot: Snapshot, expected: List<ExpectedTable>, actual: List<ActualTable> }

pub fn Case.new(before: [Str] = [], expected: [Str] = [], actual: [Str] = []) -> Case {
  Case {
    snapshot: Snapshot { tables: before.map(stored) },
    expected: expected.map(wanted),
    actual: actual.map(stored),
  }
}

// Adds a table that has the same columns on all three sides. `head` is its name and columns.
pub fn Case.with_table(take self, head: Str, before: Str, expected: Str, actual: Str) -> Case {
  @snapshot.tables.push(stored("{head}: {before}"))
  @expected.push(wanted("{head}: {expected}"))
  @actual.push(stored("{head}: {actual}"))
  self
}

// Replaces the actual table of the same name.
pub fn Case.storing(take self, text: Str) -> Case {
  replacement = stored(text)
  at = @actual.find_where(each => each.name == replacement.name) else panic("no such table")
  @actual[at] = replacement
  self
}

pub fn Case.picking(take self, text: Str) -> Case {
  @snapshot.picks.push(pick(text))
  self
}

// Replaces the names of the tables that reuse keys.
pub fn Case.reusing(take self, take names: List<Text>) -> Case {
  @snapshot.reusing_keys = names
  self
}

pub fn Case.outcome(self, budget: Size = default_budget) -> Outcome {
  compare(@expected, @actual, budget, @snapshot)
}

pub fn Case.matched_keys(self) -> Bindings { expect_match(@expected, @actual, snapshot: @snapshot) }

pub fn Case.partial(self, budget: Size = default_budget) -> PartialMatch {
  mismatch(@outcome(budget))
}

pub fn Case.report(self, budget: Size = default_budget) -> List<Text> {
  "{@partial(budget)}".lines().map(line => "{line}")
}

pub fn Case.refusal(self) -> Text {
  _ = @outcome() catch invalid { return "{invalid}" }
  "accepted"
}

pub fn keys(pairs: [(Str, Int)]) -> Bindings {
  Map.of(pairs, ((label, key)) => ("{label}", Value.int(key)))
}
