// Counts the open rows that can't all have look-alikes, and the least that they're going to cost.

import ../input/problem { Problem }

pub type Leftovers {
  // For each look, its open expected rows less its free actual rows.
  pub readonly surplus: List<Int>,
  // For each table, how many of its open rows and of its free rows are left over.
  open_counts: List<Int>,
  free_counts: List<Int>,
  // The open rows that are left over in all tables, and how many of their cells have to be wrong.
  pub readonly row_count: Int = 0,
  pub readonly cell_count: Int = 0,
}

pub fn Leftovers.new(problem: Problem) -> Leftovers {
  var leftovers = Leftovers {
    surplus: List.filled(problem.looks.size, 0),
    open_counts: List.filled(problem.tables.size, 0),
    free_counts: List.filled(problem.tables.size, 0),
  }

  for row in problem.expected { leftovers.add(problem, row.table_id, row.look, 1) }
  for row in problem.actual { leftovers.add(problem, row.table_id, row.look, -1) }
  leftovers
}

pub fn Leftovers.are_in(self, table_id: Int) -> Bool {
  @open_counts[table_id] > 0 or @free_counts[table_id] > 0
}

// Whether a table has more open rows than free ones.
pub fn Leftovers.lacks_room(self, table_id: Int) -> Bool {
  @open_counts[table_id] > @free_counts[table_id]
}

// Adds to a look's surplus.
pub fn Leftovers.add(edit self, problem: Problem, table_id: Int, look: Int, change: Int) {
  before = @surplus[look]
  @surplus[look] += change
  more_open = max(before + change, 0) - max(before, 0)

  @cell_count -= @fewest_wrong_cells(problem, table_id)
  @row_count += more_open
  @open_counts[table_id] += more_open
  @free_counts[table_id] += more_open - change
  @cell_count += @fewest_wrong_cells(problem, table_id)
}

// A leftover row has at least one wrong cell, and one that its table has no room for is wrong in
// every cell but its key.
fn Leftovers.fewest_wrong_cells(self, problem: Problem, table_id: Int) -> Int {
  missing = @open_counts[table_id] - @free_counts[table_id]
  if missing <= 0 { return @open_counts[table_id] }
  layout = problem.tables[table_id]
  width = layout.is_plain.size - if layout.key_column is none { 0 } else { 1 }
  missing * width + @free_counts[table_id]
}
