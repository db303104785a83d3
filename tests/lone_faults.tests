// Look-alikes that only their references tell apart, in numbers that no budget could search.
// The first pairing that's found is what the user sees.

import random { Rng }
import unknownkeys { Value, default_budget }
import ./support/lists { indexes }
import ./support/outcomes { shown_count }
import ./support/plans { Entry, Plan, planned_world, rows_of }

// In the last four, so many rows have the same surroundings that it takes a search.
table Shape     | budget: Size {
  memberships   | 10_000
  friendships   | 10_000
  tree          | 10_000
  chain         | 10_000
  ring          | 10_000
  three_courses | default_budget
  even_join     | default_budget
  balanced_tree | default_budget
  two_way_ring  | default_budget
}

// The one value that every row has.
const alike = Entry.number(0)

// The last table has a key and a value, and ends in a reference.
fn plans(edit rng: Rng, shape: Shape, size: Size) -> List<Plan> {
  ends = size / 4
  match shape {
    :memberships => [
      rows_of(0, ends, _ => [alike]),
      rows_of(1, ends, _ => [alike]),
      rows_of(2, size, _ => [alike, :key_of(0, rng.below(ends)), :key_of(1, rng.below(ends))]),
    ]
    :friendships => [
      rows_of(0, ends, _ => [alike]),
      rows_of(1, size, _ => [alike, :key_of(0, rng.below(ends)), :key_of(0, rng.below(ends))]),
    ]
    :tree => [
      rows_of(0, size, row => [alike, if row == 0 { :null } else { :key_of(0, rng.below(row)) }]),
    ]
    :chain => [rows_of(0, size, row => [alike, if row == 0 { :null } else { :key_of(0, row - 1) }])]
    :ring => [rows_of(0, size, row => [alike, :key_of(0, (row + 1) % size)])]
    :three_courses =>
      enrollments(List.filled_by(ends, _ => rng.sample(indexes(ends / 3), 3)).flatten())
    :even_join => enrollments(rng.sample(indexes(ends / 3 * 9), ends / 3 * 9).map(seat => seat / 9))
    :balanced_tree => [
      rows_of(0, size, row => [alike, if row == 0 { :null } else { :key_of(0, (row - 1) / 2) }]),
    ]
    :two_way_ring => [
      rows_of(0, size, row => [
        alike,
        :key_of(0, (row + 1) % size),
        :key_of(0, (row + size - 1) % size),
      ]),
    ]
  }
}

// Each student takes the next three of `courses`, and there's a course for every three students.
fn enrollments(courses: [Int]) -> List<Plan> {
  [
    rows_of(0, courses.size / 3, _ => [alike]),
    rows_of(1, courses.size / 9, _ => [alike]),
    rows_of(2, courses.size, row => [alike, :key_of(0, row / 3), :key_of(1, courses[row])]),
  ]
}

type Fault = wrong_value | lost_reference | moved_reference

// Plants one fault, and returns how many differences are shown for it.
fn shown(edit rng: Rng, shape: Shape, size: Size, fault: Fault) -> Int {
  planned = plans(edit rng, shape, size)
  var world = planned_world(edit rng, planned)
  edit rows = world.actual[planned.size - 1].rows
  last = rows[0].size - 1
  (column, value) = match fault {
    :wrong_value => (1, Value.int(1))
    :lost_reference => (last, Value.null)
    :moved_reference => (last, rows[rng.below(rows.size)][last])
  }

  rows[rng.below(rows.size)][column] = value

  shown_count(world.outcome(shape.budget))
}

test "a wrong value in a many-to-many table doesn't get references blamed" {
  var rng = random.new(1)
  expect shown(edit rng, :memberships, 100, :wrong_value) == 1
}

// The pairing is a guess, so no one report is sure to be the shortest.
test "one fault is shown as fewer than five differences, on average" {
  var rng = random.new(1)
  (shape, fault) = (each(Shape.all), each(Fault.all))
  counts = List.filled_by(20, _ => shown(edit rng, shape, 200, fault))
  expect counts.sum() < 5 * counts.size
}

test "one break in a chain is one difference" {
  var rng = random.new(1)
  expect shown(edit rng, :chain, 400, :lost_reference) == 1
}

test "a wrong value in a chain or a ring never gets a reference blamed" (seed: u32) {
  var rng = random.new(seed)
  size = rng.between(1, 80)
  for shape in [Shape.chain, :ring] { expect shown(edit rng, shape, size, :wrong_value) == 1 }
}

test "one wrong cell in an even join or a two-way ring is never shown as more" (seed: u32) {
  var rng = random.new(seed)
  shape = if rng.chance(0.5) { Shape.even_join } else { :two_way_ring }
  expect shown(edit rng, shape, rng.between(36, 120), Fault.all[rng.below(3)]) <= 1
}
