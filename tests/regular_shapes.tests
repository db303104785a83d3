// Look-alikes that all have much the same links, so that their surroundings don't tell them apart.

import unknownkeys { Value }
import /matching/samples { stored, wanted }
import ./support/outcomes { blamed, shown_count }
import ./worlds { World }

// Adds a table to both sides. A label such as <n3> is stored as 3.
fn add_table(edit world: World, head: Str, rows: [Text]) {
  world.expected.push(wanted("{head}: {rows.join(",")}"))
  keys = rows.join(",").replace("@s", "").replace("@c", "").replace("@n", "")
  world.actual.push(stored("{head}: {keys}"))
}

// Returns how many differences are shown if one cell of the last table holds another key.
fn shown(take world: World, row: Int, column: Int, key: Int) -> Int {
  world.actual[world.actual.size - 1].rows[row][column] = :int(key)
  shown_count(world.outcome())
}

fn course_of(row: Int) -> Int { (row / 3 + row % 3 * (1 + row / 45)) % 15 }

test "a miswired course, where every student takes three, averages fewer than five differences" {
  set_time_limit(120s)
  var world = World { expected: [], actual: [] }
  add_table(edit world, "students id", List.filled_by(45, i => "@s{i}"))
  add_table(edit world, "courses id", List.filled_by(15, i => "@c{i}"))
  add_table(
    edit world,
    "takes student course",
    List.filled_by(135, row => "@s{row / 3} @c{course_of(row)}"),
  )
  for edit each in world.actual {
    for edit row in each.rows {
      row = row.map(key => if key is :int(i) { Value.int(i + 1) } else { panic("it's a number") })
    }
  }

  counts = List.filled_by(135, row => shown(world, row, 1, (course_of(row) + 7) % 15 + 1))
  expect counts[0] < 5 and counts.sum() < 5 * counts.size
}

fn nodes(columns: Str, references: fn(Int) -> Text) -> World {
  var world = World { expected: [], actual: [] }
  rows = List.filled_by(200, at => "@n{at + 1} {references(at + 1)} 0")
  add_table(edit world, "nodes id {columns} v", rows)
  world
}

fn ring() -> World {
  nodes("next prev", i => "@n{i % 200 + 1} @n{(i + 198) % 200 + 1}")
}

fn tree() -> World {
  nodes("parent", i => if i == 1 { "-" } else { "@n{i / 2}" })
}

test "so does one in a ring with next and prev, or in a balanced tree" {
  set_time_limit(120s)
  world = each(ring(), tree())
  counts = List.filled_by(200, row => shown(world, row, 1, (row + 100) % 200 + 1))
  expect counts.sum() < 5 * counts.size
}

test "a wrong value in a balanced tree is all that's shown" {
  var world = tree()
  world.actual[0].rows[25][2] = :int(1)
  partial = world.partial()
  expect blamed(partial) == "1 wrong v"
}
