// Puts each table's rows in an order of their own. The searches are given only the sorted tables,
// so they can't depend on the order that the caller gave the rows in.

part sorting_proofs

import ../checks/comparable
import ../tables { ActualTable, Cell, ExpectedTable, Pick, Snapshot, Value }
import ./validation

// Both sides of one table. The actual rows have just the expected columns, in their order.
pub data SortedTable {
  width: Size,
  key_column: Int?,
  expected: List<List<Cell>>,
  actual: List<List<Value>>,
}

// For each sorted row, counted across all tables, its index in the caller's table.
pub data Positions { expected: List<Int> = [], actual: List<Int> = [], old_rows: List<Int> = [] }

// `old_tables` has one for each of `tables`, or none at all if there's no snapshot. Each has the
// expected columns in their order, and then any others that the picks name.
pub data Sorted {
  tables: List<SortedTable> = [],
  old_tables: List<ActualTable> = [],
  positions: Positions = Positions {},
}

pub spec fn are_sortings_of(
  sorted: [SortedTable],
  expected: [ExpectedTable],
  actual: [ActualTable],
) -> Bool {
  sorted.size == expected.size
    and every t, wanted in expected { is_sorted_table(sorted[t], wanted, actual) }
}

spec fn is_sorted_table(sides: SortedTable, wanted: ExpectedTable, actual: [ActualTable]) -> Bool {
  sides.width == wanted.columns.size
    and sides.key_column == wanted.key_column()
    and is_sorting_of(sides.expected, wanted.rows, is_cell_before)
    and is_sorting_of(sides.actual, validation.checked_rows(wanted, actual), is_value_before)
}

pub spec fn are_old_sortings_of(
  old_tables: [ActualTable],
  expected: [ExpectedTable],
  snapshot: Snapshot?,
) -> Bool {
  before = snapshot else return old_tables.is_empty()
  old_tables.size == expected.size
    and every t, wanted in expected { is_sorted_old_table(old_tables[t], wanted, before) }
}

spec fn is_sorted_old_table(sorted: ActualTable, wanted: ExpectedTable, before: Snapshot) -> Bool {
  before.tables.find_where(each => each.name == wanted.name) is some(at)
    and sorted.name == wanted.name
    and sorted.columns
      == wanted.columns + before.tables[at].columns.filter(
        column => is_only_picked(column, wanted.name, wanted.columns, before.picks)
      )
    and is_sorting_of(
      sorted.rows,
      before.tables[at].rows.map(
        row => validation.checked_cells(row, before.tables[at].columns, sorted.columns)
      ),
      is_value_before,
    )
}

// Fails unless the tables can be compared. All that it refuses is in validation.stet.
pub fn validate_and_sort(
  expected: [ExpectedTable],
  actual: [ActualTable],
  snapshot: Snapshot? = none,
) -> Sorted {
  claim succeeds == comparable.are_comparable(expected, actual, snapshot)
  claim if succeeds { are_sortings_of(result.tables, expected, actual) }
  claim if succeeds { are_old_sortings_of(result.old_tables, expected, snapshot) }

  proof cells_have_one_order()
  actual_rows = validation.validate(expected, actual, snapshot)
  var sorted = Sorted {}
  for t, wanted in expected {
    sorted.tables.push(SortedTable {
      width: wanted.columns.size,
      key_column: wanted.key_column(),
      expected: sort_rows(wanted.rows, edit sorted.positions.expected, is_cell_before),
      actual: sort_rows(actual_rows[t], edit sorted.positions.actual, is_value_before),
    })
  }

  if snapshot is some(before) {
    for wanted in expected {
      sorted.old_tables.push(sort_old_table(wanted, before, edit sorted.positions.old_rows))
    }
  }

  sorted
}

fn sort_old_table(
  wanted: ExpectedTable,
  before: Snapshot,
  edit positions: List<Int>,
) -> ActualTable {
  claim is_sorted_old_table(result, wanted, before)

  stored = before.tables[
    before.tables.find_where(each => each.name == wanted.name) else panic("it was validated")
  ]
  columns = wanted.columns + stored.columns.filter(
    column => is_only_picked(column, wanted.name, wanted.columns, before.picks)
  )
  rows = sort_rows(validation.cut_down(stored, columns), edit positions, is_value_before)
  ActualTable { name: wanted.name, columns, rows }
}

// Whether a pick names a column that isn't checked.
fn is_only_picked(column: Text, table_name: Text, checked: [Text], picks: [Pick]) -> Bool {
  not checked.has(column)
    and picks.any(
      pick => pick.table_name == table_name and pick.values.any(each => each.0 == column)
    )
}

// Returns the rows in order, and adds to `positions` where each one came from.
fn sort_rows<T: Equal + Copy + Owned>(
  rows: [List<T>],
  edit positions: List<Int>,
  is_before: fn(T, T) -> Bool,
) -> List<List<T>> {
  claim if is_total_order(is_before) { is_sorting_of(result, rows, is_before) }

  order = rows.sorted_indexes((a, b) => is_row_before(a, b, is_before))
  sorted = order.map(position => rows[position])
  proof rows_have_one_order(rows, is_before)
  proof picking_each_once_permutes(sorted, rows, order)
  positions.extend(order)
  sorted
}

fn is_row_before<T: Equal + Owned>(a: [T], b: [T], is_before: fn(T, T) -> Bool) -> Bool {
  claim result == precedes(a, b, is_before)

  c = a.common_prefix(b).size
  c < b.size and (c == a.size or is_before(a[c], b[c]))
}

fn is_cell_before(a: Cell, b: Cell) -> Bool {
  match (a, b) {
    (:label(first), :label(second)) => first < second
    else =>
      a.value() is some(first) and (b.value() is not some(second) or is_value_before(first, second))
  }
}

fn is_value_before(a: Value, b: Value) -> Bool {
  match (a, b) {
    (:bool(first), :bool(second)) => first < second
    (:int(first), :int(second)) => first < second
    (:text(first), :text(second)) => first < second
    (:bytes(first), :bytes(second)) => first < second
    else => case_rank(a) < case_rank(b)
  }
}

table case_rank(value: Value) -> Int {
  :null     => 0
  :bool(_)  => 1
  :int(_)   => 2
  :text(_)  => 3
  :bytes(_) => 4
}
