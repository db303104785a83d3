// The problem as two graphs. A match is a pairing of nodes of the same color under which every
// expected link is also an actual one.
//
// Each row is a node, colored by its look. An exact value in a column that also has labels is a
// node too, with a color of its own. The expected side's nodes come first, and a side's rows come
// before its values.

import ../input/problem { Problem }

// Each link is listed at both of its ends. `kind` tells the column, and which end this is.
pub data Link { kind: Int, node: Int }

pub data Links { expected_colors: List<Int>, actual_colors: List<Int>, by_node: List<List<Link>> }

// What some expected rows have in one column.
type Targets { values: Set<Int> = Set(), table_ids: List<Int> = [] }

type Scope = of_look(Int) | of_table(Int)

pub fn Links.new(problem: Problem) -> Links {
  var values = Set<Int>(), known_keys = Set<(Int, Int)>(), targets = Map<(Scope, Int), Targets>()
  for row in problem.expected {
    layout = problem.tables[row.table_id]
    for c, want in row.cells {
      if layout.is_plain[c] { continue }

      for scope in [Scope.of_look(row.look), Scope.of_table(row.table_id)] {
        edit found = targets.get_or_insert((scope, c), Targets {})
        match want {
          :own_key => {}
          :key_of(home) => found.table_ids.push_unique(problem.expected[home].table_id)
          :value(value) => found.values.add(value)
        }
      }

      if want is :value(value) {
        values.add(value)
        if layout.key_column == c { known_keys.add((row.table_id, value)) }
      }
    }
  }

  // An actual cell that holds one of these values may also be linked to a row with that key, and
  // such spare links can keep narrowing from concluding anything. So values get the lowest colors,
  // which narrowing follows first, to part those cells from the references where it can. They're
  // negative, so that they can't be taken for looks.
  value_colors = List.filled_by(values.size, at => at - values.size)
  expected_colors = problem.expected.map(row => row.look) + value_colors
  actual_colors = problem.actual.map(row => row.look) + value_colors
  first_actual = expected_colors.size
  first_actual_value = first_actual + problem.actual.size
  by_node = List.filled(first_actual + actual_colors.size, List<Link>())
  var links = Links { expected_colors, actual_colors, by_node }

  namesakes = find_namesakes(problem)
  for node, row in problem.expected {
    for c, want in row.cells {
      if want is :key_of(home) {
        links.add(node, c, home)

        // The actual cell is linked to the row with its key in each of these tables, so a label
        // that names several of those rows has to be linked to them all too.
        for table_id in targets[(Scope.of_look(row.look), c)].table_ids {
          if namesakes.get((home, table_id)) is some(namesake) { links.add(node, c, namesake) }
        }
      }

      if want is :value(value) and not problem.tables[row.table_id].is_plain[c] {
        links.add(node, c, problem.expected.size + position_of(values, value))
      }
    }
  }

  // An actual cell doesn't say what it refers to, so it's linked to all that its look-alikes might
  // mean by it. That's usually one thing, but key 7 may be in two tables that a column refers to.
  for at, row in problem.actual {
    // A row that nobody expected is read like the rest of its table, to help pair it with a
    // leftover.
    is_expected = problem.look_counts[row.look].expected > 0
    scope = if is_expected { Scope.of_look(row.look) } else { Scope.of_table(row.table_id) }
    for c, value in row.cells {
      wanted = targets.get((scope, c)) else continue
      if wanted.values.has(value) {
        links.add(first_actual + at, c, first_actual_value + position_of(values, value))
      }

      for table_id in wanted.table_ids {
        // A key that the test spells out belongs to that row, and so no label can have it.
        if known_keys.has((table_id, value)) { continue }
        target = problem.tables[table_id].row_by_key.get(value) else continue
        links.add(first_actual + at, c, first_actual + target)
      }
    }
  }

  links
}

// For a label's first row and a later table, returns the row there that the same label names.
fn find_namesakes(problem: Problem) -> Map<(Int, Int), Int> {
  var namesakes = Map<(Int, Int), Int>()
  for at, row in problem.expected {
    key = problem.tables[row.table_id].key_column else continue
    if row.cells[key] is :key_of(home) { namesakes[(home, row.table_id)] = at }
  }

  namesakes
}

pub fn Link.is_outgoing(self) -> Bool { @kind % 2 == 0 }

// Returns the node of the first actual row.
pub fn Links.first_actual(self) -> Int { @expected_colors.size }

// Returns the number of links that start at a node.
pub fn Links.count_from(self, node: Int) -> Int { @by_node[node].count(link => link.is_outgoing()) }

fn Links.add(edit self, from: Int, column: Int, to: Int) {
  @by_node[from].push(Link { kind: 2 * column, node: to })
  @by_node[to].push(Link { kind: 2 * column + 1, node: from })
}

fn position_of(values: Set<Int>, value: Int) -> Int {
  values.position(value) else panic("every linked value was collected")
}
