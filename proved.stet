// Rules that compare two calls of `compare`.

import ./matching/checks/comparable
import ./matching/input/sorting
import ./matching/tables { is_actual_reordered, is_expected_reordered, is_snapshot_reordered }
import ./unknownkeys { ActualTable, ExpectedTable, Outcome, Snapshot, compare }

// Reordering the rows of any tables, the snapshot's too, changes neither the verdict nor a match's
// bindings.
pub proof fn row_order_changes_no_verdict(
  expected: [ExpectedTable],
  actual: [ActualTable],
  snapshot: Snapshot?,
  other_expected: [ExpectedTable],
  other_actual: [ActualTable],
  other_snapshot: Snapshot?,
  budget: Size,
) {
  require is_expected_reordered(expected, other_expected), is_actual_reordered(actual, other_actual)
  require is_snapshot_reordered(snapshot, other_snapshot)
  claim if compare(expected, actual, budget, snapshot) returns first
      and compare(other_expected, other_actual, budget, other_snapshot) returns second {
    have_same_verdict(first, second)
  }

  both_sort_alike(expected, actual, snapshot, other_expected, other_actual, other_snapshot)
}

// Nor does it get the tables refused.
pub proof fn row_order_causes_no_refusal(
  expected: [ExpectedTable],
  actual: [ActualTable],
  snapshot: Snapshot?,
  other_expected: [ExpectedTable],
  other_actual: [ActualTable],
  other_snapshot: Snapshot?,
  budget: Size,
) {
  require is_expected_reordered(expected, other_expected), is_actual_reordered(actual, other_actual)
  require is_snapshot_reordered(snapshot, other_snapshot)
  require compare(expected, actual, budget, snapshot) returns _
  claim not (compare(other_expected, other_actual, budget, other_snapshot) fails _)

  comparable.reordered_tables_are_comparable(
    expected, actual, snapshot, other_expected, other_actual, other_snapshot,
  )
  both_sort_alike(expected, actual, snapshot, other_expected, other_actual, other_snapshot)
}

// Once a call has decided, any larger budget gives the same verdict, in the same row order or any
// other. So no two calls on the same rows ever give a match and a mismatch.
pub proof fn a_verdict_is_final(
  expected: [ExpectedTable],
  actual: [ActualTable],
  snapshot: Snapshot?,
  budget: Size,
  other_expected: [ExpectedTable],
  other_actual: [ActualTable],
  other_snapshot: Snapshot?,
  other_budget: Size,
) {
  require is_expected_reordered(expected, other_expected), is_actual_reordered(actual, other_actual)
  require is_snapshot_reordered(snapshot, other_snapshot)
  require budget <= other_budget
  claim if compare(expected, actual, budget, snapshot) returns first
      and compare(other_expected, other_actual, other_budget, other_snapshot) returns second {
    first is :undecided or have_same_verdict(first, second)
  }

  both_sort_alike(expected, actual, snapshot, other_expected, other_actual, other_snapshot)
}

spec fn have_same_verdict(first: Outcome, second: Outcome) -> Bool {
  match first {
    :matched(found) => second is :matched(other) and identical(found.bindings, other.bindings)
    :mismatched(_) => second is :mismatched(_)
    :undecided => second is :undecided
  }
}

proof fn both_sort_alike(
  expected: [ExpectedTable],
  actual: [ActualTable],
  snapshot: Snapshot?,
  other_expected: [ExpectedTable],
  other_actual: [ActualTable],
  other_snapshot: Snapshot?,
) {
  require is_expected_reordered(expected, other_expected), is_actual_reordered(actual, other_actual)
  require is_snapshot_reordered(snapshot, other_snapshot)
  claim if sorting.validate_and_sort(expected, actual, snapshot) returns first
      and sorting.validate_and_sort(other_expected, other_actual, other_snapshot) returns second {
    identical(first.tables, second.tables) and identical(first.old_tables, second.old_tables)
  }

  if sorting.validate_and_sort(expected, actual, snapshot) returns first
      and sorting.validate_and_sort(other_expected, other_actual, other_snapshot) returns second {
    sorting.row_order_is_forgotten(
      first.tables, expected, actual, second.tables, other_expected, other_actual,
    )
    sorting.old_row_order_is_forgotten(
      first.old_tables, expected, snapshot, second.old_tables, other_expected, other_snapshot,
    )
  }
}
