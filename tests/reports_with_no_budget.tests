// With no budget to improve it, the first partial match should already be a useful one.

import random { Rng }
import ./support/outcomes { difference_count }
import ./support/plans { Entry, planned_world, rows_of }
import ./support/shops { Fault, plant, shop }
import ./support/worlds { World }

test "one fault among hundreds of look-alikes is shown as one difference" {
  var rng = random.new(1)
  var world = shop(edit rng, 100, each([1, 1, 1], [2, 2, 3], [1000, 1, 1], [1, 1, 1000]))
  plant(edit rng, edit world, each(Fault.all))
  partial = world.partial(0)
  expect difference_count(partial) == 1 and partial.is_best
}

test "a column that's wrong in every row doesn't hide that the references are right" {
  var rng = random.new(1)
  var world = shop(edit rng, 100, each([1, 1, 1], [5, 1000, 5]))
  for edit row in world.actual[1].rows { row[3] = :text("wrong") }
  partial = world.partial(0)
  expect partial.wrong_values.size == 100 and difference_count(partial) == 100
}

// Rows that only their values together tell apart, as in a survey whose questions have three
// answers each. Some columns are then made wrong in every row.
fn spoiled_survey(edit rng: Rng, size: Size, question_count: Size, wrong_count: Size) -> World {
  plan = rows_of(0, size, _ => List.filled_by(question_count, _ => Entry.number(rng.below(3))))
  var world = planned_world(edit rng, [plan])
  for column in rng.sample(List.filled_by(question_count, c => c + 1), wrong_count) {
    for edit row in world.actual[0].rows { row[column] = :null }
  }

  world
}

test "a column that's wrong in every row doesn't get the other columns blamed" {
  var rng = random.new(1)
  partial = spoiled_survey(edit rng, 1000, 10, 1).partial(0)
  expect partial.wrong_values.size == 1000 and partial.is_best
}

test "whichever columns are wrong in every row, no other is blamed" (seed: u32) {
  var rng = random.new(seed)
  (size, wrong_count) = (rng.between(1, 200), rng.between(1, 3))
  question_count = wrong_count + rng.between(1, 12)
  partial = spoiled_survey(edit rng, size, question_count, wrong_count).partial(0)
  expect partial.wrong_values.size == size * wrong_count
  expect difference_count(partial) == partial.wrong_values.size
}

test "a wide table's differences are reported before a test runs out of time" {
  var rng = random.new(1)
  world = spoiled_survey(edit rng, 300, 100, 2)
  partial = world.partial()
  expect difference_count(partial) == 600
}

test "columns that came from the next row are blamed, and not the larger part that's right" {
  var rng = random.new(1)
  (size, width, shifted_count) = (30, 40, each(1..20))
  plan = rows_of(0, size, row => List.filled(width, Entry.number(row)))
  var world = planned_world(edit rng, [plan])
  first = each(1, 1 + width - shifted_count)
  for row in 0..size {
    for c in first..first + shifted_count { world.actual[0].rows[row][c] = :int((row + 1) % size) }
  }

  expect difference_count(world.partial(0)) == size * shifted_count
}
