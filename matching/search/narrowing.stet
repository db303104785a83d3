// Narrows each row's candidates by its references, in both directions, without guessing.
//
// This is color refinement. Each group that changes is used in turn to tell other nodes apart, by
// how many links they have to it. No split ever rules out a real match.

import ./links { Link, Links }
import ./partition { Mark, Partition }

pub type Candidates {
  pub readonly links: Links,
  pub readonly partition: Partition,
  // The nodes and links that have been visited so far, which is what a budget pays for.
  pub readonly steps: Int = 0,
  queue: Deque<Int> = Deque(),
  is_queued: List<Bool>,
  // Whether some links told nothing because of spare readings. See `narrow_by_counts`.
  was_unsure: Bool = false,
}

// A node of `group` that has `count` links of one kind to the group that's being followed.
type Tally { group: Int, count: Int, node: Int }

// Narrows as far as possible, and returns none if that shows that there's no match.
pub fn Candidates.narrowed(take links: Links) -> Candidates? {
  partition = try Partition.by_color(links.expected_colors, links.actual_colors)
  is_queued = List.filled(partition.side_size, false)
  var candidates = Candidates { links, partition, is_queued }

  // A later split may part the spare readings from the real ones, as when a type column is followed
  // after the references that it explains. Going round again makes that order irrelevant.
  loop {
    group_count = candidates.partition.group_count()
    for group in 0..group_count { candidates.enqueue(group) }
    if not candidates.narrow() { return none }
    was_unsure = replace(edit candidates.was_unsure, false)
    if not was_unsure or candidates.partition.group_count() == group_count { return candidates }
  }
}

// Pairs two nodes of an unsettled group, and narrows again. Returns false if no match has that
// pair, and then the caller has to undo it.
pub fn Candidates.assume(edit self, expected: Int, actual: Int) -> Bool {
  @split(@partition.group_of(expected), [expected, actual])
  @narrow()
}

pub fn Candidates.undo(edit self, mark: Mark) { @partition.undo(mark) }

fn Candidates.narrow(edit self) -> Bool {
  var is_possible = true
  while @queue.pop_front() is some(group) {
    @is_queued[group] = false
    is_possible = is_possible and @follow_links(group)
  }

  is_possible
}

fn Candidates.follow_links(edit self, group: Int) -> Bool {
  var links = List<Link>()
  for node in @partition.expected_in(group) { links.extend(@links.by_node[node]) }
  for node in @partition.actual_in(group) { links.extend(@links.by_node[node]) }
  @steps += 2 * @partition.pair_count(group) + links.size

  links.sort_by(link => (link.kind, link.node))
  for of_kind in links.chunks_by(link => link.kind) {
    var tallies = of_kind.chunks_by(link => link.node).map(same => {
      Tally { group: @partition.group_of(same[0].node), count: same.size, node: same[0].node }
    })

    tallies.sort_by(tally => (tally.group, tally.count))
    for of_group in tallies.chunks_by(tally => tally.group) {
      if not @narrow_by_counts(of_group) { return false }
    }
  }

  true
}

// Splits one group by its tallies, which are sorted by count.
//
// In a match, a node's partner has at least as many of these links as it has. So if the two sides'
// totals are equal, partners have equal counts. If the actual total is higher, some of its links
// may be spare readings of a cell, and nothing can be concluded yet.
fn Candidates.narrow_by_counts(edit self, tallies: [Tally]) -> Bool {
  side_size = @partition.side_size
  shortfall = tallies.sum(tally => if tally.node < side_size { tally.count } else { -tally.count })
  if shortfall > 0 { return false }
  if shortfall < 0 {
    if tallies.any(tally => tally.node < side_size) { @was_unsure = true }
    return true
  }

  group = tallies[0].group
  for alike in tallies.chunks_by(tally => tally.count) {
    if alike.count(tally => tally.node < side_size) * 2 != alike.size { return false }
    if alike.size / 2 < @partition.pair_count(group) {
      @split(group, alike.map(tally => tally.node))
    }
  }

  true
}

// Following the smaller half tells as much as following both, which keeps the whole job near
// n log n. But a settled pair is always followed, so that each link is checked once both of its
// ends are settled, even if nothing could be concluded from it before.
fn Candidates.split(edit self, group: Int, nodes: [Int]) {
  part = @partition.split(group, nodes)
  part_size = @partition.pair_count(part)
  rest_size = @partition.pair_count(group)
  if @is_queued[group] or part_size <= rest_size { @enqueue(part) }
  if rest_size < part_size or rest_size == 1 { @enqueue(group) }
}

fn Candidates.enqueue(edit self, group: Int) {
  if not replace(edit @is_queued[group], true) { @queue.push_back(group) }
}
