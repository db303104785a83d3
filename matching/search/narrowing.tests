import random
import ../samples { problem_of }

fn narrowed(expected: [Str], actual: [Str]) -> Candidates? {
  Candidates.narrowed(Links(problem_of(expected, actual)))
}

// Returns how many candidates each expected node has left, rows first.
fn counts(candidates: Candidates?) -> List<Int> {
  partition = (candidates else return []).partition
  List.filled_by(partition.side_size, node => partition.pair_count(partition.group_of(node)))
}

test "field values narrow the candidates" {
  found =
    narrowed(["users id name: @a Ann, @b Bob, @c Bob"], ["users id name: 1 Bob, 2 Ann, 3 Bob"])
  expect counts(found) == [1, 2, 2]
}

test "look-alikes are told apart by what they refer to, and by what refers to them" {
  found = narrowed(
    ["orders id: @a, @b", "lines id order sku: @l @a nut, @m @b bolt", "picks line: @l, @m"],
    ["orders id: 1, 2", "lines id order sku: 1 2 nut, 2 1 bolt", "picks line: 2, 1"],
  )

  expect counts(found) == [1, 1, 1, 1, 1, 1]
}

test "look-alikes are told apart by how many rows refer to them" {
  expected = ["orders id: @a, @b", "lines order: @a, @b, @b"]
  expect counts(narrowed(expected, ["orders id: 1, 2", "lines order: 1, 1, 2"])) == [1, 1, 1, 2, 2]
  expect narrowed(expected, ["orders id: 1, 2", "lines order: 1, 1, 1"]) is none
}

test "a null and a known key are told apart from labels in the same column" {
  found = narrowed(["users id boss: 1 -, @a 1, @b @a"], ["users id boss: 7 8, 1 -, 8 1"])
  expect counts(found) == [1, 1, 1, 1, 1]
}

test "a reference to a known key isn't also read as one to a labeled row" {
  found = narrowed(["users id boss: 1 -, @a 1, @b @a"], ["users id boss: 7 8, 1 -, 8 1"])
  links = (found else panic("they match")).links
  first_actual = links.first_actual()
  expect links.by_node[..first_actual].sum(each => each.size)
    == links.by_node[first_actual..].sum(each => each.size)
}

test "a reference to no row is a mismatch" {
  expect narrowed(["users id boss: @a @a"], ["users id boss: 1 2"]) is none
}

test "a column that refers to two tables is read by the row's other values" {
  found = narrowed(
    ["posts id: @p, @q", "photos id: @x, @y", "likes kind item: post @p, photo @x"],
    ["posts id: 1, 2", "photos id: 1, 2", "likes kind item: post 1, photo 2"],
  )

  expect counts(found) == [1, 1, 1, 1, 1, 1]
}

test "a wrong assumption is found out, and can be taken back" {
  // Every row has one link in and one out, so counts don't tell the loop from the ring of two.
  var candidates = narrowed(["n id next: @a @a, @b @c, @c @b"], ["n id next: 1 2, 2 1, 3 3"])
    else panic("they match")
  mark = candidates.partition.mark()
  expect not candidates.assume(0, 3)
  candidates.undo(mark)
  expect candidates.assume(0, 5)
  expect counts(candidates) == [1, 2, 2]
}

// Narrowing is free, so whatever it leaves undone would have to be paid for in guesses.
test "narrowing goes on until no count of links tells two candidates apart" (parents: List<u8>) {
  var expected = "n id parent: @0 -", actual = "n id parent: 0 -"
  for at, pick in parents {
    expected.add(", @{at + 1} @{pick % (at + 1)}")
    actual.add(", {at + 1} {pick % (at + 1)}")
  }

  candidates = narrowed([expected], [actual]) else panic("they match")
  partition = candidates.partition
  neighbors = candidates.links.by_node.map(links => {
    links.map(link => (link.kind, partition.group_of(link.node))).sorted()
  })

  for node, groups in neighbors {
    expect groups == neighbors[partition.expected_in(partition.group_of(node))[0]]
  }
}

// Every table has the keys 0 to 5, and each column refers to one or two of the tables.
test "the order of the tables changes no row's candidates" (seed: u32) {
  var rng = random.new(seed), tables = List<(Text, Text)>()
  for t in 0..4 {
    targets = List.filled_by(2, _ => [rng.below(4), rng.below(4)])
    var expected = "t{t} id v a b:", actual = "t{t} id v a b:"
    for row in 0..6 {
      value = rng.below(6) / 5
      expected.add(", @{t}.{row} {value}")
      actual.add(", {row} {value}")
      for choices in targets {
        key = rng.below(3)
        expected.add(" @{choices[rng.below(2)]}.{key}")
        actual.add(" {key}")
      }
    }

    tables.push((expected, actual))
  }

  order = rng.sample([0, 1, 2, 3], 4)
  before = counts(narrowed(tables.map(each => each.0), tables.map(each => each.1)))
  after = counts(narrowed(order.map(t => tables[t].0), order.map(t => tables[t].1)))
  expect after == order.flat_map(t => copy before[6 * t..6 * t + 6])
}
