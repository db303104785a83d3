// Tables that take their keys from another, as staff do from people.

import random { Rng }
import ./support/outcomes { difference_count }
import ./support/plans { Entry, Plan, planned_world, rows_of }
import ./support/worlds { World }

// Fifty couples. Half of them are staff, and that table is listed first.
fn staff_and_couples() -> World {
  var rng = random.new(1)
  staff: Plan = List.filled_by(50, row => [Entry.key_of(1, row)])
  people = rows_of(1, 100, row => [:key_of(1, row ^ 1)])
  planned_world(edit rng, [staff, people])
}

test "one lost reference is one difference, with the staff listed before the people" {
  var world = staff_and_couples()
  world.actual[1].rows[0][1] = :null
  partial = world.partial(0)
  expect difference_count(partial) == 1
}

test "two crossed couples are a mismatch, with the staff listed before the people" {
  var world = staff_and_couples()
  world.actual[1].rows.edit_two(0, 2, (a, b) => swap(edit a[1], edit b[1]))
  expect world.outcome(100_000) is :mismatched(_)
}

// People who refer to each other, some of whom have roles, each in a table of its own.
fn people_with_roles(edit rng: Rng) -> World {
  everyone = List.filled_by(2 * rng.between(1, 30), row => row)
  has_couples = rng.chance(0.5)
  people: Plan = everyone.map(row => {
    [Entry.key_of(0, row), :key_of(0, if has_couples { row ^ 1 } else { rng.below(everyone.size) })]
  })

  var plans: List<Plan> = [people]
  for _ in 0..rng.between(1, 3) {
    count = rng.between(1, everyone.size)
    holders = if rng.chance(0.5) { rng.sample(everyone, count) } else { copy everyone[..count] }
    plans.push(holders.map(row => [Entry.key_of(0, row)]))
  }

  var world = planned_world(edit rng, plans)
  crossed = rng.sample(everyone, 2)
  if rng.chance(0.5) {
    world.actual[0].rows.edit_two(crossed[0], crossed[1], (a, b) => swap(edit a[1], edit b[1]))
  }

  world
}

fn verdict(world: World, budget: Size) -> Text {
  match world.outcome(budget) {
    :matched(_) => "matched"
    :mismatched(_) => "mismatched"
    :undecided => "undecided"
  }
}

test "tables that share keys are as easy to decide in any order" (seed: u32) {
  var rng = random.new(seed)
  world = people_with_roles(edit rng)
  var other = copy world
  rng.shuffle(edit other.expected)
  expect verdict(world, 20_000) != "undecided"
  for budget in [0, 20_000] { expect verdict(other, budget) == verdict(world, budget) }
}
