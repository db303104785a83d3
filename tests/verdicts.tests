// Compares the verdicts of random tables with the slow model, and across row orders and budgets.

import random
import unknownkeys { expect_match }
import ./models/model
import ./support/disguises { disguised }
import ./support/outcomes { summary }
import ./support/random_worlds { damaged_world, matching_world, shuffled }

test "the verdict is the same as trying every binding" (seed: u32) {
  var rng = random.new(seed)
  for _ in 0..10 {
    world = damaged_world(edit rng, 4)
    match world.outcome() {
      :matched(found) => {
        expect model.fits(world.expected, model.stored_rows(world), found.bindings)
        expect model.are_apart(world.expected, found.bindings)
        expect Set.of(found.bindings.keys()) == Set.of(world.expected.flat_map(model.labels_of))
        expect expect_match(world.expected, world.actual) == found.bindings
      }
      :mismatched(_) => expect not model.has_match(world)
      :undecided => panic("the budget is ample")
    }
  }
}

test "larger tables that were built to match do" (seed: u32) {
  var rng = random.new(seed)
  for _ in 0..10 {
    world = matching_world(edit rng, 12)
    expect world.outcome() is :matched(_)

    untidy = shuffled(edit rng, disguised(edit rng, world))
    expect untidy.outcome() is :matched(_)
  }
}

test "row order changes nothing, whatever the budget" (seed: u32, budget: u8) {
  var rng = random.new(seed)
  for _ in 0..10 {
    world = damaged_world(edit rng, 8)
    other = shuffled(edit rng, world)
    expect summary(world.outcome(budget)) == summary(other.outcome(budget))
  }
}

test "a small budget gives the same verdict as a large one, or none" (seed: u32, budget: u8) {
  var rng = random.new(seed)
  for _ in 0..10 {
    world = damaged_world(edit rng, 8)
    outcome = world.outcome(budget)
    if outcome is not :undecided {
      expect (outcome is :matched(_)) == (world.outcome(20_000) is :matched(_))
    }
  }
}
