import random
import unknownkeys {
  ChangedCell, LostRow, MissingRow, Miswired, Outcome, Place, UnexpectedRow, WrongValue, compare,
  expect_match,
}
import ./disguises { disguised }
import ./model
import ./worlds { damaged_world, matching_world, shuffled }

test "the verdict is the same as trying every binding" (seed: u32) {
  var rng = random.new(seed)
  for _ in 0..10 {
    world = damaged_world(edit rng, 4)
    match compare(world.expected, world.actual) {
      :matched(found) => {
        expect model.fits(world.expected, model.stored_rows(world), found.bindings)
        expect model.are_apart(world.expected, found.bindings)
        expect Set.of(found.bindings.keys()) == Set.of(world.expected.flat_map(model.labels_of))
        expect expect_match(world.expected, world.actual) == found.bindings
      }
      :mismatched(_) => expect not model.has_match(world)
      :undecided => panic("the budget is ample")
    }
  }
}

test "larger tables that were built to match do" (seed: u32) {
  var rng = random.new(seed)
  for _ in 0..10 {
    world = matching_world(edit rng, 12)
    expect compare(world.expected, world.actual) is :matched(_)

    untidy = shuffled(edit rng, disguised(edit rng, world))
    expect compare(untidy.expected, untidy.actual) is :matched(_)
  }
}

// Leaves out the positions of rows, which are all that may depend on their order.
pub fn summary(outcome: Outcome) -> Text {
  match outcome {
    :matched(found) => "{found.bindings}"
    :mismatched(partial) => {
      lines = partial.miswired.map(each => "{Miswired { ..each, place: unnumbered(each.place) }}")
        + partial.wrong_values.map(each => "{WrongValue { ..each, place: unnumbered(each.place) }}")
        + partial.missing_rows.map(each => "{MissingRow { ..each, expected_row: 0 }}")
        + partial.unexpected_rows.map(each => "{UnexpectedRow { ..each, actual_row: 0 }}")
        + partial.changed_cells.map(each => "{ChangedCell { ..each, old_row: 0, actual_row: 0 }}")
        + partial.lost_rows.map(each => "{LostRow { ..each, old_row: 0 }}")
      "{partial.bindings} {lines.sorted()} {partial.is_best}"
    }
    :undecided => "undecided"
  }
}

fn unnumbered(place: Place) -> Place { Place { ..place, expected_row: 0, actual_row: 0 } }

test "row order changes nothing, whatever the budget" (seed: u32, budget: u8) {
  var rng = random.new(seed)
  for _ in 0..10 {
    world = damaged_world(edit rng, 8)
    other = shuffled(edit rng, world)
    expect summary(compare(world.expected, world.actual, budget))
      == summary(compare(other.expected, other.actual, budget))
  }
}

test "a small budget gives the same verdict as a large one, or none" (seed: u32, budget: u8) {
  var rng = random.new(seed)
  for _ in 0..10 {
    world = damaged_world(edit rng, 8)
    outcome = compare(world.expected, world.actual, budget)
    if outcome is not :undecided {
      expect (outcome is :matched(_))
        == (compare(world.expected, world.actual, 20_000) is :matched(_))
    }
  }
}
