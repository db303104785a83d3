// An index of the actual rows by parts of what they hold. It only suggests partners, so a collision
// can't make a result wrong.

import ../input/problem { Problem }
import ./likeness { blend }

// The rows that share a part form a ring. A reader starts where the last one stopped, so a long
// ring offers all of its rows in turn.
pub type Holders { cursors: Map<(Int, u64), Int> = Map(), entries: List<Entry> = [] }

type Entry { row: Int, next: Int }

// How many rows of a ring are looked at, and how many are offered from all the rings together.
const reach = 8
const enough = 3

pub fn Holders.new() -> Holders { Holders {} }

pub fn Holders.add(edit self, problem: Problem, row: Int) {
  actual = problem.actual[row]
  for part in parts(problem, actual.table_id, actual.cells) {
    at = @entries.size
    @entries.push(Entry { row, next: at })
    cursor = @cursors.get_or_insert((actual.table_id, part), at)
    @entries[at].next = replace(edit @entries[cursor].next, at)
  }
}

// Adds to `found` a few rows that hold some of `cells`.
pub fn Holders.suggest(
  edit self,
  problem: Problem,
  table_id: Int,
  cells: [Int],
  edit found: Set<Int>,
  is_available: fn(Int) -> Bool,
) {
  goal = found.size + enough
  for part in parts(problem, table_id, cells) {
    edit cursor = @cursors.get((table_id, part)) else continue
    start = cursor
    for _ in 0..reach {
      entry = @entries[cursor]
      cursor = entry.next
      if not found.has(entry.row) and is_available(entry.row) { found.add(entry.row) }
      if found.size == goal { return }
      if cursor == start { break }
    }
  }
}

// Returns hashes of parts of a row, the likeliest first: all of it, all but each value, all its
// references, each reference, and all but each reference. Its key is only a part by itself.
fn parts(problem: Problem, table_id: Int, cells: [Int]) -> List<u64> {
  layout = problem.tables[table_id]
  var whole: u64 = 0, wiring: u64 = 0, references = List<u64>()
  for column, value in cells {
    if layout.key_column == column { continue }
    print = blend(u64(column), value)
    whole = whole +% print
    if not layout.holds_references(column) { continue }
    wiring = wiring +% print
    references.push(print)
  }

  var found: List<u64> = [whole]
  for column, value in cells {
    print = blend(u64(column), value)
    if layout.key_column == column {
      found.insert(0, print)
    } else if layout.is_plain[column] {
      found.push(whole -% print)
    }
  }

  found.push_unique(wiring)
  for print in references { found.push_unique(print) }
  for print in references { found.push_unique(whole -% print) }
  found.retain(part => part != 0)
  found
}
