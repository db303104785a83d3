// Tables that take their keys from another, as staff do from people.

import random
import unknownkeys { compare }
import ./plans { Entry, Plan, difference_count, planned_world }
import ./worlds { World }

// Fifty couples. Half of them are staff, and that table is listed first.
fn staff_and_couples() -> World {
  var rng = random.new(1)
  staff: Plan = List.filled_by(50, row => [Entry.key_of(1, row)])
  people: Plan = List.filled_by(100, row => [Entry.key_of(1, row), :key_of(1, row ^ 1)])
  planned_world(edit rng, [staff, people])
}

test "one lost reference is one difference, with the staff listed before the people" {
  var world = staff_and_couples()
  world.actual[1].rows[0][1] = :null
  :mismatched(partial) = compare(world.expected, world.actual, 0) else panic("narrowing finds it")
  expect difference_count(partial) == 1
}

test "two crossed couples are a mismatch, with the staff listed before the people" {
  var world = staff_and_couples()
  world.actual[1].rows.edit_two(0, 2, (a, b) => swap(edit a[1], edit b[1]))
  expect compare(world.expected, world.actual, 100_000) is :mismatched(_)
}
