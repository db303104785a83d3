// Why the same rows, in whatever order, are sorted into the same list.

part of sorting

spec fn is_total_order<T: Owned>(is_before: fn(T, T) -> Bool) -> Bool {
  every a: T {
    every b: T {
      (is_before(a, b) or is_before(b, a) or identical(a, b))
        and not (is_before(a, b) and is_before(b, a))
        and every c: T { not is_before(a, c) or is_before(a, b) or is_before(b, c) }
    }
  }
}

// The number of cells that two rows start with in common.
spec fn shared_size<T: Owned>(a: [T], b: [T]) -> Int {
  claim 0 <= result <= min(a.size, b.size)
  claim every c in 0..result { identical(a[c], b[c]) }
  claim result == min(a.size, b.size) or not identical(a[result], b[result])

  if a.size > 0 and b.size > 0 and identical(a[0], b[0]) {
    1 + shared_size(a[1..], b[1..])
  } else {
    0
  }
}

spec fn precedes<T: Owned>(a: [T], b: [T], is_before: fn(T, T) -> Bool) -> Bool {
  c = shared_size(a, b)
  c < b.size and (c == a.size or is_before(a[c], b[c]))
}

spec fn is_sorting_of<T: Owned>(
  sorted: [List<T>],
  rows: [List<T>],
  is_before: fn(T, T) -> Bool,
) -> Bool {
  is_permutation(sorted, rows) and sorted.sorted((a, b) => precedes(a, b, is_before))
}

proof fn cells_have_one_order() {
  claim is_total_order(is_value_before) and is_total_order(is_cell_before)
}

proof fn three_rows_have_one_order<T: Owned>(a: [T], b: [T], c: [T], is_before: fn(T, T) -> Bool) {
  require is_total_order(is_before)
  claim precedes(a, b, is_before) or precedes(b, a, is_before) or identical(a, b)
  claim not (precedes(a, b, is_before) and precedes(b, a, is_before))
  claim not precedes(a, c, is_before) or precedes(a, b, is_before) or precedes(b, c, is_before)
}

proof fn rows_have_one_order<T: Owned>(rows: [List<T>], is_before: fn(T, T) -> Bool) {
  claim if is_total_order(is_before) {
    is_strict_weak_order(rows, (a, b) => precedes(a, b, is_before))
  }
}

proof fn distinct_items_count_once(items: [Int], item: Int) {
  require items.all_distinct(each => each)
  claim items.count_of(item) == Int(items.has(item))

  if not items.is_empty() { distinct_items_count_once(items[..items.size - 1], item) }
}

proof fn picking_each_once_permutes<T: Exact>(picked: [T], items: [T], order: [Int]) {
  require picked.size == items.size, order.size == items.size
  require every i, at in order { 0 <= at < items.size and identical(picked[i], items[at]) }
  require order.all_distinct(at => at), every at in 0..items.size { order.has(at) }
  claim is_permutation(picked, items)

  all = range_list(0, items.size)
  prove every at in order + all { order.count_of(at) == all.count_of(at) } by {
    distinct_items_count_once(order, at)
    distinct_items_count_once(all, at)
  }

  if items.first() is some(first) {
    permutation_map(order, all, at => items.get(at) else first)
    prove identical(all.map(at => items.get(at) else first), items)
    prove identical(order.map(at => items.get(at) else first), picked)
  }
}

proof fn sortings_agree<T: Owned>(
  a: [List<T>],
  b: [List<T>],
  rows: [List<T>],
  others: [List<T>],
  is_before: fn(T, T) -> Bool,
) {
  require is_total_order(is_before), is_permutation(rows, others)
  require is_sorting_of(a, rows, is_before), is_sorting_of(b, others, is_before)
  claim identical(a, b)

  prove every i in 1..b.size {
    precedes(b[i - 1], b[i], is_before) or identical(b[i - 1], b[i])
  } by {
    three_rows_have_one_order(b[i - 1], b[i], b[i], is_before)
  }

  // Different rows never tie, so there's only one sorted order.
  permutation_sorted(a, b, (x, y) => precedes(x, y, is_before))
}

proof fn checked_rows_are_reordered(
  wanted: ExpectedTable,
  other: ExpectedTable,
  actual: [ActualTable],
  other_actual: [ActualTable],
) {
  require wanted.name == other.name, wanted.columns == other.columns
  require tables.is_actual_reordered(actual, other_actual)
  claim is_permutation(
    validation.checked_rows(wanted, actual),
    validation.checked_rows(other, other_actual),
  )

  found = actual.find_where(each => each.name == wanted.name)
  prove other_actual.find_where(each => each.name == other.name) == found
  if found is some(at) {
    columns = actual[at].columns
    permutation_map(
      actual[at].rows,
      other_actual[at].rows,
      row => validation.checked_cells(row, columns, wanted.columns),
    )
  }
}

// Tables that differ only in the order of their rows are the same once they're sorted.
pub proof fn row_order_is_forgotten(
  sorted: [SortedTable],
  expected: [ExpectedTable],
  actual: [ActualTable],
  other_sorted: [SortedTable],
  other_expected: [ExpectedTable],
  other_actual: [ActualTable],
) {
  require are_sortings_of(sorted, expected, actual),
    are_sortings_of(other_sorted, other_expected, other_actual)
  require tables.is_expected_reordered(expected, other_expected)
  require tables.is_actual_reordered(actual, other_actual)
  claim identical(sorted, other_sorted)

  prove every t in 0..sorted.size { identical(sorted[t], other_sorted[t]) } by {
    wanted = expected[t]
    other = other_expected[t]
    checked_rows_are_reordered(wanted, other, actual, other_actual)
    sortings_agree(
      sorted[t].expected,
      other_sorted[t].expected,
      wanted.rows,
      other.rows,
      is_cell_before,
    )
    sortings_agree(
      sorted[t].actual,
      other_sorted[t].actual,
      validation.checked_rows(wanted, actual),
      validation.checked_rows(other, other_actual),
      is_value_before,
    )
  }
}

// The same goes for snapshots.
pub proof fn old_row_order_is_forgotten(
  sorted: [ActualTable],
  expected: [ExpectedTable],
  snapshot: Snapshot?,
  other_sorted: [ActualTable],
  other_expected: [ExpectedTable],
  other_snapshot: Snapshot?,
) {
  require are_old_sortings_of(sorted, expected, snapshot),
    are_old_sortings_of(other_sorted, other_expected, other_snapshot)
  require tables.is_expected_reordered(expected, other_expected)
  require tables.is_snapshot_reordered(snapshot, other_snapshot)
  claim identical(sorted, other_sorted)

  if snapshot is some(before) and other_snapshot is some(other) {
    prove every t in 0..sorted.size { identical(sorted[t], other_sorted[t]) } by {
      old_sortings_agree(sorted[t], expected[t], before, other_sorted[t], other_expected[t], other)
    }
  }
}

proof fn old_sortings_agree(
  sorted: ActualTable,
  wanted: ExpectedTable,
  before: Snapshot,
  other_sorted: ActualTable,
  other: ExpectedTable,
  again: Snapshot,
) {
  require is_sorted_old_table(sorted, wanted, before),
    is_sorted_old_table(other_sorted, other, again)
  require wanted.name == other.name, wanted.columns == other.columns
  require tables.is_actual_reordered(before.tables, again.tables),
    identical(before.picks, again.picks)
  claim identical(sorted, other_sorted)

  found = before.tables.find_where(each => each.name == wanted.name)
  if found is some(at) {
    given = before.tables[at]
    other_rows = again.tables[at].rows
    permutation_map(
      given.rows,
      other_rows,
      row => validation.checked_cells(row, given.columns, sorted.columns),
    )
    sortings_agree(
      sorted.rows,
      other_sorted.rows,
      given.rows.map(row => validation.checked_cells(row, given.columns, sorted.columns)),
      other_rows.map(row => validation.checked_cells(row, given.columns, sorted.columns)),
      is_value_before,
    )
  }
}
