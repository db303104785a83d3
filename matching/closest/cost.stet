// The rule that says which of two partial matches is better.

// The lower cost is the better. The fields are compared in order, so the last two settle a tie.
// An unlike row is an expected row that's missing, or paired with one of another look.
pub data Cost { mistakes: Int = 0, unlike_rows: Int = 0, wrong_cells: Int = 0 }

pub Cost is Ordered

// Adds wrong cells that are each a mistake.
pub fn Cost.plus_cells(self, count: Int) -> Cost {
  Cost { ..self, mistakes: @mistakes + count, wrong_cells: @wrong_cells + count }
}

// Adds unlike rows, each with the one wrong value that it's sure to have.
pub fn Cost.plus_unlike_rows(self, count: Int) -> Cost {
  Cost { ..@plus_cells(count), unlike_rows: @unlike_rows + count }
}
