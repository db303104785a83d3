// Which actual nodes each expected node may still be paired with.
//
// Nodes below `side_size` are expected and the rest are actual. They're divided into groups, each
// with as many of one side as of the other, and a node can only be paired within its group. So a
// thousand look-alikes take one group, and not a thousand lists of candidates.

// A group's expected nodes are `order[start..end]`, and its actual ones are `side_size` further on.
type Group { start: Int, end: Int, parent: Int? = none }

pub type Partition {
  pub readonly side_size: Int,
  order: List<Int>,
  positions: List<Int>,
  group_ids: List<Int>,
  groups: List<Group>,
  // The groups that are down to one pair, in the order that they got there.
  pub readonly settled: List<Int>,
  swaps: List<(Int, Int)> = [],
}

// A state that a Partition can go back to.
pub type Mark { group_count: Int, settled_count: Int, swap_count: Int }

// Groups the nodes by color. Returns none if some color has more nodes on one side than the other.
pub fn Partition.by_color(expected: [Int], actual: [Int]) -> Partition? {
  if expected.sorted() != actual.sorted() { return none }

  side_size = expected.size
  colors = expected + actual
  var order = List.filled_by(colors.size, node => node)
  order[..side_size].sort_by_int(node => colors[node])
  order[side_size..].sort_by_int(node => colors[node])

  var groups = List<Group>(), start = 0
  var positions = List.filled(order.size, 0), group_ids = List.filled(order.size, 0)
  for run in order[..side_size].chunks_by(node => colors[node]) {
    for at in start..start + run.size {
      for position in [at, side_size + at] {
        positions[order[position]] = position
        group_ids[order[position]] = groups.size
      }
    }

    groups.push(Group { start, end: start + run.size })
    start += run.size
  }

  settled =
    List.filled_by(groups.size, id => id).filter(id => groups[id].end - groups[id].start == 1)
  Partition { side_size, order, positions, group_ids, groups, settled }
}

pub fn Partition.group_count(self) -> Int { @groups.size }

pub fn Partition.group_of(self, node: Int) -> Int { @group_ids[node] }

pub fn Partition.pair_count(self, group: Int) -> Int { @groups[group].end - @groups[group].start }

pub fn Partition.is_settled(self, node: Int) -> Bool { @pair_count(@group_ids[node]) == 1 }

pub fn Partition.expected_in(self, group: Int) -> [Int] {
  @order[@groups[group].start..@groups[group].end]
}

pub fn Partition.actual_in(self, group: Int) -> [Int] {
  @order[@side_size + @groups[group].start..@side_size + @groups[group].end]
}

// Moves some of a group's nodes, as many from each side, into a new group, and returns that. The
// time that it takes depends only on how many are moved.
pub fn Partition.split(edit self, group: Int, nodes: [Int]) -> Int {
  require nodes.count(node => node < @side_size) * 2 == nodes.size
  require 0 < nodes.size / 2 < @pair_count(group)

  end = @groups[group].end
  var ends = [end, @side_size + end]
  for node in nodes {
    side = if node < @side_size { 0 } else { 1 }
    ends[side] -= 1
    position = @positions[node]
    @swap(position, ends[side])
    @swaps.push((position, ends[side]))
    @group_ids[node] = @groups.size
  }

  part = @groups.size
  @groups[group].end = ends[0]
  @groups.push(Group { start: ends[0], end, parent: group })
  for each in [group, part] {
    if @pair_count(each) == 1 { @settled.push(each) }
  }

  part
}

pub fn Partition.mark(self) -> Mark {
  Mark { group_count: @groups.size, settled_count: @settled.size, swap_count: @swaps.size }
}

// Takes back every split since `mark`. It also restores the order within each group, so a search
// can keep its place among a group's nodes with just an index.
pub fn Partition.undo(edit self, mark: Mark) {
  while @groups.size > mark.group_count {
    Group { start, end, parent } = @groups.remove(@groups.size - 1)
    whole = parent else panic("every group made after a mark came from a split")
    for at in start..end {
      @group_ids[@order[at]] = whole
      @group_ids[@order[@side_size + at]] = whole
    }

    @groups[whole].end = end
  }

  for at in reverse mark.swap_count..@swaps.size {
    (a, b) = @swaps[at]
    @swap(a, b)
  }

  @swaps.truncate(mark.swap_count)
  @settled.truncate(mark.settled_count)
}

fn Partition.swap(edit self, a: Int, b: Int) {
  @order.swap(a, b)
  @positions[@order[a]] = a
  @positions[@order[b]] = b
}
