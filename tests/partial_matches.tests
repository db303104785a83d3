// Compares the partial matches of random tables with the slow models.

import random
import unknownkeys { PartialMatch }
import ./models/model
import ./models/report_model { model_report }
import ./support/lists { indexes }
import ./support/outcomes { difference_count }
import ./support/random_worlds { damage, damaged_world, matching_world }
import ./support/worlds { World }

fn expect_accurate(world: World, partial: PartialMatch) {
  right = model_report(world, partial.rows, partial.is_best)
  expect partial.bindings == right.bindings
  expect partial.miswired == right.miswired
  expect partial.wrong_values == right.wrong_values
  expect partial.missing_rows == right.missing_rows
  expect partial.unexpected_rows == right.unexpected_rows

  expect model.are_apart(world.expected, partial.bindings)
  cell_count = partial.miswired.size + partial.wrong_values.size
  expect cell_count + partial.missing_rows.size + partial.unexpected_rows.size > 0

  // The text is all that a caller of expect_match sees.
  lines = partial.miswired.map(each => "{each}")
    + partial.wrong_values.map(each => "{each}")
    + partial.missing_rows.map(each => "{each}")
    + partial.unexpected_rows.map(each => "{each}")
  caveat = if partial.is_best {
    ""
  } else {
    "\nThere's no match, but a larger budget may find a closer one."
  }

  expect "{partial}" == lines.join("\n") + caveat

  // Each row of either side is accounted for, just once.
  expect partial.rows.map(each => each.size) == world.expected.map(each => each.rows.size)
  for t, stored in model.stored_rows(world) {
    unexpected = partial.unexpected_rows.filter(row => row.table_name == world.expected[t].name)
    used = partial.rows[t].filter_map(partner => partner) + unexpected.map(row => row.actual_row)
    expect used.sorted() == indexes(stored.size)
  }
}

test "the differences are exactly those of the pairing, whatever the budget" (
  seed: u32,
  budget: u8,
) {
  var rng = random.new(seed)
  for _ in 0..10 {
    world = damaged_world(edit rng, 8)
    if world.outcome(Int(budget) * 10) is :mismatched(partial) { expect_accurate(world, partial) }
  }
}

test "no pairing is closer than the one that's shown" (seed: u32) {
  var rng = random.new(seed)
  for _ in 0..5 {
    world = damaged_world(edit rng, 3)
    :mismatched(partial) = world.outcome() else continue
    stored = model.stored_rows(world)
    expect partial.is_best
    expect model.chosen_closeness(world.expected, stored, partial.rows)
      == model.best_closeness(world.expected, stored)
  }
}

test "a pairing is only called the best if it is, whatever the budget" (seed: u32) {
  var rng = random.new(seed)
  for _ in 0..5 {
    world = damaged_world(edit rng, 5)
    stored = model.stored_rows(world)
    :mismatched(best) = world.outcome(20_000) else continue
    for budget in [0, 3, 10, 30, 100] {
      if world.outcome(budget) is :mismatched(partial) and partial.is_best {
        expect model.chosen_closeness(world.expected, stored, partial.rows)
          == model.chosen_closeness(world.expected, stored, best.rows)
      }
    }
  }
}

test "with many faults too, a pairing that's called the best beats every other" (seed: u32) {
  var rng = random.new(seed)
  for _ in 0..3 {
    var world = matching_world(edit rng, 3)
    for _ in 0..rng.between(3, 10) { damage(edit rng, edit world) }
    stored = model.stored_rows(world)
    best = model.best_closeness(world.expected, stored)
    for budget in [0, 10, 40, 150, 600, 1_000_000] {
      if world.outcome(budget) is :mismatched(partial) {
        expect_accurate(world, partial)
        expect partial.is_best or budget < 1_000_000
        if partial.is_best {
          expect model.chosen_closeness(world.expected, stored, partial.rows) == best
        }
      }
    }
  }
}

fn expect_lone_fault(seed: Int, max_rows: Int, budget: Size) {
  var rng = random.new(seed)
  world = damaged_world(edit rng, max_rows)
  partial = world.partial(budget)
  expect difference_count(partial) == 1 and partial.is_best
}

// A search that didn't look for a lone fault first ran out of budget on these.
test "a lone fault that takes a search to find is shown as one difference, and as the best" {
  expect_lone_fault(42, 16, 3000)
  expect_lone_fault(1479, 40, 3000)
  expect_lone_fault(2997, 8, 200_000)
}

// These need the greedy pairing to weigh a row that refers to itself correctly.
test "a lone fault in a table that refers to itself needs no search" {
  for (seed, max_rows) in [(348, 4), (1814, 16), (3554, 16), (3925, 8)] {
    expect_lone_fault(seed, max_rows, 0)
  }
}

test "rows are only paired if they have something in common" (seed: u32, budget: u8) {
  var rng = random.new(seed)
  for _ in 0..5 {
    world = damaged_world(edit rng, 5)
    :mismatched(partial) = world.outcome(Int(budget) * 10) else continue
    stored = model.stored_rows(world)
    agreement = model.agreement(world.expected, stored, partial.rows)
    for t, partners in partial.rows {
      for r, partner in partners {
        if partner is none { continue }
        var without = copy partial.rows
        without[t][r] = none
        expect model.agreement(world.expected, stored, without) < agreement
      }
    }
  }
}
