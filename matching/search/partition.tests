fn by_color(expected: [Int], actual: [Int]) -> Partition {
  Partition.by_color(expected, actual) else panic("the colors are balanced")
}

test "nodes of one color share a group" {
  partition = by_color([7, 3, 7], [7, 7, 3])
  expect partition.expected_in(0) == [1] and partition.actual_in(0) == [5]
  expect partition.expected_in(1) == [0, 2] and partition.actual_in(1) == [3, 4]
  expect partition.settled == [0]
}

test "sides that differ in a color can't be grouped" {
  expect Partition.by_color([1, 1, 2], [1, 2, 2]) is none
  expect Partition.by_color([1], []) is none
}

test "splitting two pairs settles both" {
  var partition = by_color([0, 0], [0, 0])
  part = partition.split(0, [0, 3])
  expect partition.expected_in(part) == [0] and partition.actual_in(part) == [3]
  expect partition.expected_in(0) == [1] and partition.actual_in(0) == [2]
  expect partition.settled == [0, part]
}

test "undo restores exactly what was there at each mark" (picks: List<(u8, u8, u8)>) {
  var partition = by_color([0; 12], [0; 12]), history = List<Partition>()
  for (node, count, offset) in picks {
    group = partition.group_of(node % 12)
    size = partition.pair_count(group)
    if size == 1 { continue }

    history.push(partition)
    moved = 1 + count % (size - 1)
    nodes = partition.expected_in(group)[..moved]
      + partition.actual_in(group)[offset % (size - moved + 1)..][..moved]
    part = partition.split(group, nodes)
    expect (partition.expected_in(part) + partition.actual_in(part)).sorted() == nodes.sorted()
  }

  for earlier in reverse history {
    partition.undo(earlier.mark())
    expect partition == earlier
  }
}

test "one undo takes back a split of a split" {
  before = by_color([0; 3], [0; 3])
  var partition = copy before
  part = partition.split(0, [0, 1, 3, 4])
  _ = partition.split(part, [0, 3])
  partition.undo(before.mark())
  expect partition == before
}
