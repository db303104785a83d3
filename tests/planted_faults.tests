// With no budget to improve it, the first partial match should already be a useful one.

import random
import unknownkeys { PartialMatch, compare }
import ./plans { difference_count }
import ./shops { Fault, plant, shop }
import ./worlds { World }

fn first_partial_match(world: World) -> PartialMatch {
  :mismatched(partial) = compare(world.expected, world.actual, 0) else panic("narrowing finds it")
  partial
}

test "one fault among hundreds of look-alikes is shown as one difference" {
  var rng = random.new(1)
  var world = shop(edit rng, 100, each([1, 1, 1], [2, 2, 3], [1000, 1, 1], [1, 1, 1000]))
  plant(edit rng, edit world, each(Fault.all))
  partial = first_partial_match(world)
  expect difference_count(partial) == 1 and partial.is_best
}

test "a column that's wrong in every row doesn't hide that the references are right" {
  var rng = random.new(1)
  var world = shop(edit rng, 100, each([1, 1, 1], [5, 1000, 5]))
  for edit row in world.actual[1].rows { row[3] = :text("wrong") }
  partial = first_partial_match(world)
  expect partial.wrong_values.size == 100 and difference_count(partial) == 100
}
