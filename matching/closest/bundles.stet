// A bundle is all the cells of one table's column that should refer to one label. If they all hold
// the same wrong value, together they're one mistake.

import ../input/problem { Problem }

// It keeps sums of what its paired rows hold, and not a list, so that a row is quick to take out.
type Bundle {
  first_row: Int,
  missing_count: Int = 0,
  paired_count: Int = 0,
  sum: Int = 0,
  sum_of_squares: i128 = 0,
  wrong_count: Int = 0,
}

// Whether the cells of its decided rows all hold one value, which is when their variance is 0.
fn Bundle.is_uniform(self) -> Bool {
  @missing_count == 0 and @sum_of_squares * @paired_count == i128(@sum) * @sum
}

fn Bundle.repeat_count(self) -> Int {
  if @wrong_count > 1 and @is_uniform() { @wrong_count - 1 } else { 0 }
}

pub type Bundles {
  all: List<Bundle> = [],
  // The bundle of each expected cell that's a reference, and where each row's cells begin.
  by_cell: List<Int?> = [],
  first_cells: List<Int> = [],
  // The wrong cells that only repeat another's mistake, as far as the decided rows show.
  pub readonly repeat_count: Int = 0,
}

pub fn Bundles.new(problem: Problem) -> Bundles {
  var bundles = Bundles {}, ids = Map<(Int, Int, Int), Int>()
  for row, expected in problem.expected {
    bundles.first_cells.push(bundles.by_cell.size)
    for column in 0..expected.cells.size {
      if problem.label_number(row, column) is some(label) {
        id = ids.get_or_insert((expected.table_id, column, label), bundles.all.size)
        if id == bundles.all.size { bundles.all.push(Bundle { first_row: row }) }
        bundles.by_cell.push(id)
      } else {
        bundles.by_cell.push(none)
      }
    }
  }

  bundles
}

// Counts what a reference holds, which is none in a missing row. A `sign` of -1 takes it out again.
pub fn Bundles.count_held(edit self, row: Int, column: Int, held: Int?, sign: Int) {
  edit bundle = @all[@id_of(row, column)]
  @repeat_count -= bundle.repeat_count()
  if held is some(value) {
    bundle.paired_count += sign
    bundle.sum += sign * value
    bundle.sum_of_squares += i128(sign * value) * value
  } else {
    bundle.missing_count += sign
  }

  @repeat_count += bundle.repeat_count()
}

// Counts a reference as wrong, or with a `sign` of -1, no longer.
pub fn Bundles.count_wrong(edit self, row: Int, column: Int, sign: Int) {
  edit bundle = @all[@id_of(row, column)]
  @repeat_count -= bundle.repeat_count()
  bundle.wrong_count += sign
  @repeat_count += bundle.repeat_count()
}

// Whether a reference holds the same as all the rest of its bundle, and isn't the first of them.
pub fn Bundles.is_repeat(self, row: Int, column: Int) -> Bool {
  bundle = @all[@id_of(row, column)]
  row != bundle.first_row and bundle.is_uniform()
}

pub fn Bundles.has(self, row: Int, column: Int) -> Bool {
  @by_cell[@first_cells[row] + column] is not none
}

pub fn Bundles.id_of(self, row: Int, column: Int) -> Int {
  @by_cell[@first_cells[row] + column] else panic("only a reference is in a bundle")
}
