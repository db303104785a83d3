// Fingerprints of each row's surroundings, and an index of the actual rows by them. They only
// suggest partners, so a collision can't make a result wrong.

import splitmix
import ../closest/pairing { Pairing }
import ../input/problem { Problem }
import ../search/links { Link, Links }
import ./overlaps { overlaps }

// What a fingerprint covers. The more that it takes in, the further away a fault can spoil it.
pub type Level =
  | same_table
  | same_look
  // The rows that refer to it, the rows that refer to those, and so on.
  | same_dependents
  // Those, and the rows of certain identity that any of them refer to.
  | same_anchors
  // All the rows that are a few links away, in either direction.
  | same_within_three
  | same_within_six
  | same_surroundings

// How many links away a fingerprint sees, beyond the one that it's built on.
const reach = 6

// How many free rows one clue suggests. Any more would cost time and seldom be better.
pub const suggestions_per_clue = 16

// What's known of an actual row. Each u64 that comes first is a fingerprint.
pub type Clue =
  | alike(u64)
  | linked(u64, Link)
  // All of its references at once, from `wiring`.
  | wired(u64, u64)
  // Roughly how many links it has, from `magnitude`.
  | sized(u64, Int)
  // It refers to a row that has been taken, or to no row at all.
  | stranded(u64)
  // A table, a column and the value there.
  | holds(Int, Int, Int)
  // Its values in the columns that overlap most, from `Likeness.beginnings`.
  | begins(u64)

pub type Likeness {
  pub readonly links: Links,
  // By level, and then by node.
  prints: List<List<u64>>,
  columns_by_overlap: List<List<Int>>,
  rows_by_clue: Map<Clue, List<Int>> = Map(),
}

// Only the rows that are free in `pairing` are indexed.
pub fn Likeness.new(problem: Problem, pairing: Pairing) -> Likeness {
  links = Links(problem)
  prints = fingerprints(problem, links)
  var likeness = Likeness { links, prints, columns_by_overlap: columns_by_overlap(problem) }
  for at, owner in pairing.owners {
    if owner is not none { continue }
    for clue in likeness.clues(problem, at) {
      likeness.rows_by_clue.get_or_insert(clue, []).push(at)
    }
  }

  likeness
}

fn Likeness.clues(self, problem: Problem, actual_row: Int) -> List<Clue> {
  row = problem.actual[actual_row]
  node = @links.first_actual() + actual_row
  may_be_left_over = problem.look_counts[row.look].surplus() < 0

  var clues = List<Clue>()
  for level in Level.all {
    if level is :same_table and not may_be_left_over { continue }

    print = @print(node, level)
    clues.push(:alike(print))
    if level is :same_table | :same_look { clues.push(:sized(print, magnitude(@links, node))) }
    if @links.count_from(node) > 1 {
      clues.push(:wired(print, wiring(problem, row.table_id, row.cells)))
    }

    for link in @links.by_node[node] {
      if link.is_outgoing() { clues.push(:linked(print, link)) }
    }
  }

  first_value = @links.first_actual() + problem.actual.size
  if not @links.by_node[node].any(link => link.is_outgoing() and link.node < first_value) {
    clues.push(:stranded(@print(node, :same_look)))
  }

  if may_be_left_over {
    for column, value in row.cells { clues.push(:holds(row.table_id, column, value)) }
    clues.append(@beginnings(problem, row.look))
  }

  clues
}

// Returns a clue for a look's value in the column that overlaps most, one for its values in the
// first two, and so on.
pub fn Likeness.beginnings(self, problem: Problem, look: Int) -> List<Clue> {
  table_id = problem.table_of_look(look)
  values = problem.values_of_look(look)
  var print = blend(0, table_id), clues = List<Clue>()
  for at in @columns_by_overlap[table_id] {
    print = blend(print, values[at])
    clues.push(:begins(print))
  }

  clues
}

pub fn Likeness.print(self, node: Int, level: Level) -> u64 { @prints[Int(level)][node] }

pub fn Likeness.are_alike(self, row: Int, partner: Int, level: Level) -> Bool {
  @print(row, level) == @print(@links.first_actual() + partner, level)
}

// Counts the referrers of either row that have no counterpart among the other's, once by their
// looks and once by their dependents.
pub fn Likeness.unlike_referrers(self, row: Int, partner: Int) -> Int {
  ours = @links.by_node[row]
  theirs = @links.by_node[@links.first_actual() + partner]

  // Otherwise one row that everything refers to would be read through for every row of its table.
  if theirs.size > 4 * (ours.size + 1) { return 2 * (theirs.size - ours.size) }

  var balance = Map<(Int, u64), Int>()
  for level in [Level.same_look, Level.same_anchors] {
    for (links, weight) in [(ours[..], 1), (theirs[..], -1)] {
      for link in links {
        if not link.is_outgoing() {
          balance.get_or_insert((link.kind, @print(link.node, level)), 0) += weight
        }
      }
    }
  }

  balance.values().sum(count => count.abs())
}

// Adds to `found` a few free rows that fit the clue. Rows that have been taken are dropped from the
// index as they're met, so the pairing mustn't free them again.
pub fn Likeness.suggest(edit self, clue: Clue, pairing: Pairing, edit found: Set<Int>) {
  edit rows = @rows_by_clue.get(clue) else return
  var kept = 0
  while kept < min(suggestions_per_clue, rows.size) {
    at = rows.size - 1 - kept
    if pairing.owners[rows[at]] is none {
      found.add(rows[at])
      kept += 1
    } else {
      _ = rows.remove(at)
    }
  }
}

pub fn Likeness.rarest_first(self, clues: [Clue]) -> List<Clue> {
  counted = clues.map(clue => (@rows_by_clue.get(clue)?.size else 0, clue))
  counted.sorted_by(each => each.0).map(each => each.1)
}

// Notes that an actual row has been taken.
pub fn Likeness.strand_referrers(edit self, taken: Int) {
  first_actual = @links.first_actual()
  for link in @links.by_node[first_actual + taken] {
    if link.is_outgoing() { continue }
    clue = Clue.stranded(@print(link.node, :same_look))
    @rows_by_clue.get_or_insert(clue, []).push(link.node - first_actual)
  }
}

// Returns a hash of what a row holds in the columns that have references.
pub fn wiring(problem: Problem, table_id: Int, cells: [Int]) -> u64 {
  layout = problem.tables[table_id]
  var print: u64 = 0
  for column, value in cells {
    if layout.holds_references(column) { print = blend(print, value) }
  }

  print
}

// Returns the number of bits in a node's count of links.
pub fn magnitude(links: Links, node: Int) -> Int {
  64 - u64(links.by_node[node].size).leading_zeros()
}

// Returns each table's plain columns, as positions among a look's values. A column comes earlier
// if the two sides have more nearly the same values in it, so one that's often wrong comes last.
fn columns_by_overlap(problem: Problem) -> List<List<Int>> {
  overlaps(problem, _ => true)
    .map(of_table => { of_table.sorted_indexes((a, b) => a.shared > b.shared) })
}

fn fingerprints(problem: Problem, links: Links) -> List<List<u64>> {
  // A value's node has a negative color.
  colors = links.expected_colors + links.actual_colors
  is_certain = colors.map(color => color < 0 or problem.is_one_of_a_kind(color))
  tables =
    colors.map(color => blend(0, if color < 0 { color } else { problem.table_of_look(color) }))

  // Looks that only one side has are treated as one, so that a wrong value in every row of a table
  // doesn't hide how the rows are linked.
  looks = List.filled_by(colors.size, node => {
    color = colors[node]
    is_shared = color >= 0 and problem.look_counts[color].is_on_both_sides()
    blend(tables[node], if is_shared { color } else { -1 })
  })

  dependents = spread(looks, links, is_certain, link => not link.is_outgoing())
  anchors =
    spread(dependents, links, is_certain, link => not link.is_outgoing() or is_certain[link.node])
  surroundings = spread(anchors, links, is_certain, _ => true)
  within_three = spread(looks, links, is_certain, _ => true, distance: 3)
  within_six = spread(within_three, links, is_certain, _ => true, distance: 3)
  [tables, looks, dependents, anchors, within_three, within_six, surroundings]
}

// Mixes into each print the prints that its links lead to. A node of certain identity keeps its
// own, so that it doesn't pass a fault on to its other neighbors.
fn spread(
  start: [u64],
  links: Links,
  is_certain: [Bool],
  should_follow: fn(Link) -> Bool,
  distance: Int = reach,
) -> List<u64> {
  var prints = copy start
  for _ in 0..distance {
    prints = List.filled_by(prints.size, node => {
      var print = splitmix.mix(prints[node])
      if is_certain[node] { return print }
      for link in links.by_node[node] {
        if should_follow(link) { print = print +% blend(prints[link.node], link.kind) }
      }

      print
    })
  }

  prints
}

pub fn blend(print: u64, number: Int) -> u64 {
  splitmix.mix(print +% splitmix.mix(u64.wrap(number) +% splitmix.increment))
}
