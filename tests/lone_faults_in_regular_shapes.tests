// Look-alikes that all have much the same links, so that their surroundings don't tell them apart.

import ./support/outcomes { blamed, shown_count }
import ./support/worlds { Both, World, label, plain }

// Returns how many differences are shown if one cell of the last table holds another key.
fn shown(take world: World, row: Int, column: Int, key: Int) -> Int {
  world.actual[world.actual.size - 1].rows[row][column] = :int(key)
  shown_count(world.outcome())
}

fn course_of(row: Int) -> Int { (row / 3 + row % 3 * (1 + row / 45)) % 15 }

fn enrollments() -> World {
  students = List.filled_by(45, i => label("s{i}", i + 1))
  courses = List.filled_by(15, i => label("c{i}", i + 1))
  var world = World {}
  world.add_table("students id", students.map(student => [student]))
  world.add_table("courses id", courses.map(course => [course]))
  world.add_table("takes student course", List.filled_by(135, row => [
    students[row / 3],
    courses[course_of(row)],
  ]))

  world
}

test "a miswired course, where every student takes three, averages fewer than five differences" {
  set_time_limit(120s)
  world = enrollments()
  counts = List.filled_by(135, row => shown(world, row, 1, (course_of(row) + 7) % 15 + 1))
  expect counts[0] < 5 and counts.sum() < 5 * counts.size
}

fn node(i: Int) -> Both { label("n{i}", i) }

// There are 200, which are numbered from 1.
fn nodes(columns: Str, references: fn(Int) -> List<Both>) -> World {
  var world = World {}
  rows = List.filled_by(200, at => [node(at + 1)] + references(at + 1) + [plain(:int(0))])
  world.add_table("nodes id {columns} v", rows)
  world
}

fn ring() -> World {
  nodes("next prev", i => [node(i % 200 + 1), node((i + 198) % 200 + 1)])
}

fn tree() -> World {
  nodes("parent", i => [if i == 1 { plain(:null) } else { node(i / 2) }])
}

test "so does one in a ring with next and prev, or in a balanced tree" {
  set_time_limit(120s)
  world = each(ring(), tree())
  counts = List.filled_by(200, row => shown(world, row, 1, (row + 100) % 200 + 1))
  expect counts.sum() < 5 * counts.size
}

test "a wrong value in a balanced tree is all that's shown" {
  var world = tree()
  world.actual[0].rows[25][2] = :int(1)
  partial = world.partial()
  expect blamed(partial) == "1 wrong v"
}
