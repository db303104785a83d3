import random
import unknownkeys { PartialMatch, compare }
import ./model
import ./reports { model_report }
import ./worlds { World, damaged_world }

fn expect_accurate(world: World, partial: PartialMatch) {
  right = model_report(world, partial.rows, partial.is_best)
  expect partial.bindings == right.bindings
  expect partial.miswired == right.miswired
  expect partial.wrong_values == right.wrong_values
  expect partial.missing_rows == right.missing_rows
  expect partial.unexpected_rows == right.unexpected_rows

  expect model.are_apart(world.expected, partial.bindings)
  cell_count = partial.miswired.size + partial.wrong_values.size
  expect cell_count + partial.missing_rows.size + partial.unexpected_rows.size > 0

  // Each row of either side is accounted for, just once.
  expect partial.rows.map(each => each.size) == world.expected.map(each => each.rows.size)
  for t, stored in model.stored_rows(world) {
    unexpected = partial.unexpected_rows.filter(row => row.table_name == world.expected[t].name)
    used = partial.rows[t].filter_map(partner => partner) + unexpected.map(row => row.actual_row)
    expect used.sorted() == List.filled_by(stored.size, r => r)
  }
}

test "the differences are exactly those of the pairing, whatever the budget" (
  seed: u32,
  budget: u8,
) {
  var rng = random.new(seed)
  for _ in 0..10 {
    world = damaged_world(edit rng, 8)
    if compare(world.expected, world.actual, Int(budget) * 10) is :mismatched(partial) {
      expect_accurate(world, partial)
    }
  }
}

test "no pairing is closer than the one that's shown" (seed: u32) {
  var rng = random.new(seed)
  for _ in 0..5 {
    world = damaged_world(edit rng, 3)
    :mismatched(partial) = compare(world.expected, world.actual) else continue
    stored = model.stored_rows(world)
    expect partial.is_best
    expect model.closeness(world.expected, stored, partial.rows)
      == model.best_closeness(world.expected, stored)
  }
}
