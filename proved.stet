// Rules that compare two calls of `compare`.

import ./matching/comparable
import ./matching/sorting
import ./matching/tables { is_actual_reordered, is_expected_reordered }
import ./unknownkeys { ActualTable, ExpectedTable, Outcome, compare }

// Reordering the rows of any tables changes neither the verdict nor a match's bindings.
pub proof fn row_order_changes_no_verdict(
  expected: [ExpectedTable],
  actual: [ActualTable],
  other_expected: [ExpectedTable],
  other_actual: [ActualTable],
  budget: Size,
) {
  require is_expected_reordered(expected, other_expected), is_actual_reordered(actual, other_actual)
  claim if compare(expected, actual, budget) returns first
      and compare(other_expected, other_actual, budget) returns second {
    have_same_verdict(first, second)
  }

  both_sort_alike(expected, actual, other_expected, other_actual)
}

// Nor does it get the tables refused.
pub proof fn row_order_causes_no_refusal(
  expected: [ExpectedTable],
  actual: [ActualTable],
  other_expected: [ExpectedTable],
  other_actual: [ActualTable],
  budget: Size,
) {
  require is_expected_reordered(expected, other_expected), is_actual_reordered(actual, other_actual)
  require compare(expected, actual, budget) returns _
  claim not (compare(other_expected, other_actual, budget) fails _)

  comparable.reordered_tables_are_comparable(expected, actual, other_expected, other_actual, [])
}

// Once a call has decided, any larger budget gives the same verdict, in the same row order or any
// other. So no two calls on the same rows ever give a match and a mismatch.
pub proof fn a_verdict_is_final(
  expected: [ExpectedTable],
  actual: [ActualTable],
  budget: Size,
  other_expected: [ExpectedTable],
  other_actual: [ActualTable],
  other_budget: Size,
) {
  require is_expected_reordered(expected, other_expected), is_actual_reordered(actual, other_actual)
  require budget <= other_budget
  claim if compare(expected, actual, budget) returns first
      and compare(other_expected, other_actual, other_budget) returns second {
    first is :undecided or have_same_verdict(first, second)
  }

  both_sort_alike(expected, actual, other_expected, other_actual)
}

spec fn have_same_verdict(first: Outcome, second: Outcome) -> Bool {
  match first {
    :matched(found) => second is :matched(other) and identical(found.bindings, other.bindings)
    :mismatched(_) => second is :mismatched(_)
    :undecided => second is :undecided
  }
}

proof fn both_sort_alike(
  expected: [ExpectedTable],
  actual: [ActualTable],
  other_expected: [ExpectedTable],
  other_actual: [ActualTable],
) {
  require is_expected_reordered(expected, other_expected), is_actual_reordered(actual, other_actual)
  claim if sorting.sort_tables(expected, actual) returns first
      and sorting.sort_tables(other_expected, other_actual) returns second {
    identical(first.tables, second.tables)
  }

  if sorting.sort_tables(expected, actual) returns first
      and sorting.sort_tables(other_expected, other_actual) returns second {
    sorting.row_order_is_forgotten(
      first.tables, expected, actual, second.tables, other_expected, other_actual,
    )
  }
}
