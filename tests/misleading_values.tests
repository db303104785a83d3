// Wrong values that look like another row's, in more rows than the budget could search.

import random { Rng }
import ./support/outcomes { blamed }
import ./support/plans { planned_world, rows_of }
import ./support/worlds { World }

// Each customer has a name, and an order with a status. Each order has three lines with a sku.
fn checkouts(edit rng: Rng, size: Size) -> World {
  planned_world(edit rng, [
    rows_of(0, size, row => [:number(row)]),
    rows_of(1, size, row => [:key_of(0, row), :number(row % 2)]),
    rows_of(2, 3 * size, row => [:key_of(1, row / 3), :number(row)]),
  ])
}

fn without_line_keys(take world: World) -> World {
  edit lines = world.expected[2]
  lines.key = none
  _ = lines.columns.remove(0)
  for edit row in lines.rows { _ = row.remove(0) }
  world
}

test "two swapped statuses among 1,000 orders are two wrong values" {
  var rng = random.new(1)
  var world = without_line_keys(checkouts(edit rng, 1000))
  world.actual[1].rows.edit_two(0, 1, (a, b) => swap(edit a[2], edit b[2]))
  partial = world.partial()
  expect blamed(partial) == "2 wrong c2"
  expect partial.wrong_values.map(each => each.place.row_label) == ["1.0", "1.1"]
}

// Each order has a number and three lines. Each line has a product of its own, and a quantity.
fn deliveries(edit rng: Rng, size: Size, max_quantity: Int) -> World {
  planned_world(edit rng, [
    rows_of(0, size, row => [:number(row)]),
    rows_of(1, 3 * size, row => [:number(row)]),
    rows_of(2, 3 * size, row => [
      :key_of(0, row / 3),
      :key_of(1, row),
      :number(1 + row % max_quantity),
    ]),
  ])
}

test "3,000 quantities that are each one too high are 3,000 wrong values" {
  var rng = random.new(1)
  var world = without_line_keys(deliveries(edit rng, 1000, 3))
  for at, edit row in world.actual[2].rows { row[3] = :int(2 + at % 3) }
  expect blamed(world.partial()) == "3000 wrong c3"
}

test "a row that every line refers to doesn't use up the work that's allowed" {
  var rng = random.new(1)
  var world = planned_world(edit rng, [
    rows_of(0, 1, _ => []),
    rows_of(1, 3000, row => [:number(row)]),
    rows_of(2, 3000, row => [:key_of(0, 0), :key_of(1, row), :number(row % 2)]),
  ])

  for at, edit row in world.actual[2].rows { row[3] = :int(1 + at % 2) }
  expect blamed(world.partial(0)) == "3000 wrong c3"
}

test "quantities that are too high are blamed, however many different ones there are" {
  var rng = random.new(1)
  max_quantity = each(2, 5, 40, 300)
  var world = deliveries(edit rng, 100, max_quantity)
  for at, edit row in world.actual[2].rows { row[3] = :int(2 + at % max_quantity) }
  expect blamed(world.partial(0)) == "300 wrong c3"
}

test "two orders' quantities are blamed, though moving one line at a time adds mistakes" {
  var rng = random.new(1)
  var world = deliveries(edit rng, 100, 300)
  for at in 0..6 { world.actual[2].rows[at][3] = :int(1 + (at + 3) % 6) }
  expect blamed(world.partial(0)) == "6 wrong c3"
}

test "1,000 orders that are each under the next customer are miswired" {
  var rng = random.new(1)
  var world = checkouts(edit rng, 1000)
  for at in 0..1000 {
    world.actual[1].rows[at][1] = world.actual[0].rows[(at + 1) % 1000][0]
  }

  expect blamed(world.partial(0)) == "1000 miswired c1"
}

test "swapped statuses and swapped customers in one table are each shown as they are" (seed: u32) {
  var rng = random.new(seed)
  var world = checkouts(edit rng, 40)
  picks = rng.sample(List.filled_by(20, at => 2 * at), 4)
  world.actual[1].rows.edit_two(picks[0], picks[1] + 1, (a, b) => swap(edit a[2], edit b[2]))
  world.actual[1].rows.edit_two(picks[2], picks[3], (a, b) => swap(edit a[1], edit b[1]))
  expect blamed(world.partial(0)) == "2 miswired c1, 2 wrong c2"
}

test "look-alike lines that two orders swapped are blamed for their order, and not their product" {
  var rng = random.new(1)
  var world = deliveries(edit rng, 100, each(1, 3))
  for at in 0..3 {
    world.actual[2].rows.edit_two(at, at + 60, (a, b) => swap(edit a[1], edit b[1]))
  }

  expect blamed(world.partial(0)) == "6 miswired c1"
}

test "swapped statuses are blamed, though look-alike lines have to move with their orders" {
  var rng = random.new(1)
  line_count = each(1, 3, 20)
  var world = planned_world(edit rng, [
    rows_of(0, 40, row => [:number(row)]),
    rows_of(1, 40, row => [:key_of(0, row), :number(row % 2)]),
    rows_of(2, 40 * line_count, row => [:number(row)]),
    rows_of(3, 40 * line_count, row => [:key_of(1, row / line_count), :key_of(2, row)]),
  ])

  world.actual[1].rows.edit_two(0, 1, (a, b) => swap(edit a[2], edit b[2]))
  expect blamed(world.partial(0)) == "2 wrong c2"
}

test "quantities that are too high are blamed, where only their lines tell orders apart" (
  seed: u32,
) {
  var rng = random.new(seed)
  plans = [
    rows_of(0, 60, _ => [:number(rng.below(2))]),
    rows_of(1, 180, row => [:number(row)]),
    rows_of(2, 180, row => [:key_of(0, row / 3), :key_of(1, row), :number(row % 4)]),
  ]

  var world = planned_world(edit rng, plans)
  for at, edit row in world.actual[2].rows { row[3] = :int(1 + at % 4) }
  expect blamed(world.partial(0)) == "180 wrong c3"
}
