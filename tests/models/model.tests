// A slow and plain reading of the spec, which calls none of the package's code.

import unknownkeys { Bindings, Cell, ExpectedTable, Value }
import ../support/lists { indexes }
import ../support/worlds { World }

// For each expected table, its actual rows, with just the expected columns and in their order.
pub type Stored = List<List<List<Value>>>

pub fn stored_rows(world: World) -> Stored {
  world.expected.map(wanted => {
    stored = world.actual.first_where(each => each.name == wanted.name) else panic("no such table")
    stored.rows.map(row => {
      wanted.columns.map(name => row[stored.columns.find(name) else panic("no such column")])
    })
  })
}

// Tries every way of binding the labels. No two labels of a group may have the same key.
pub fn has_match(world: World, groups: [List<Text>] = []) -> Bool {
  can_finish(world.expected, stored_rows(world), groups, Map())
}

fn can_finish(
  expected: [ExpectedTable],
  stored: Stored,
  groups: [List<Text>],
  bindings: Bindings,
) -> Bool {
  for t, wanted in expected {
    label = labels_of(wanted).first_where(each => not bindings.has(each)) else continue
    return stored[t].any(row => {
      var longer = copy bindings
      longer[label] = row[key_at(wanted)]
      are_apart(expected, longer) and can_finish(expected, stored, groups, longer)
    })
  }

  fits(expected, stored, bindings) and groups.all(labels => have_own_keys(labels, bindings))
}

// Whether filling in the labels gives the actual rows, in any order.
pub fn fits(expected: [ExpectedTable], stored: Stored, bindings: Bindings) -> Bool {
  for t, wanted in expected {
    var left = copy stored[t]
    for row in wanted.rows {
      filled = row.filter_map(cell => fill_in(cell, bindings))
      _ = left.remove(left.find(filled) else return false)
    }

    if not left.is_empty() { return false }
  }

  true
}

pub fn are_apart(expected: [ExpectedTable], bindings: Bindings) -> Bool {
  expected.all(wanted => have_own_keys(labels_of(wanted), bindings))
}

pub fn have_own_keys(labels: [Text], bindings: Bindings) -> Bool {
  keys = labels.filter_map(label => fill_in(:label(label), bindings))
  Set.of(keys).size == keys.size
}

pub fn key_at(wanted: ExpectedTable) -> Int {
  wanted.columns.find_where(name => wanted.key == name) else panic("the table has no key")
}

// Returns the label that names a row.
pub fn label_of(wanted: ExpectedTable, row: [Cell]) -> Text? {
  if wanted.key is not none and row[key_at(wanted)] is :label(label) { label } else { none }
}

pub fn labels_of(wanted: ExpectedTable) -> List<Text> {
  wanted.rows.filter_map(row => label_of(wanted, row))
}

pub fn fill_in(cell: Cell, bindings: Bindings) -> Value? {
  match cell {
    :label(label) => copy try bindings.get(label)
    :null => :null
    :bool(flag) => :bool(flag)
    :int(number) => :int(number)
    :text(text) => :text(text)
    :bytes(bytes) => :bytes(bytes)
  }
}

// For each table, the actual row of each expected row.
pub type Rows = List<List<Int?>>

// A cell, as its table, row and column.
pub type Spot = (Int, Int, Int)

// Returns the key that's paired with the first row that each label names.
pub fn paired_keys(expected: [ExpectedTable], stored: Stored, rows: Rows) -> Bindings {
  var bindings: Bindings = Map(), seen = Set<Text>()
  for t, wanted in expected {
    for r, row in wanted.rows {
      if label_of(wanted, row) is some(label) and seen.add(label) {
        if rows[t][r] is some(partner) { bindings[label] = stored[t][partner][key_at(wanted)] }
      }
    }
  }

  bindings
}

// Returns the cells of paired rows that don't hold what they should.
pub fn wrong_cells(expected: [ExpectedTable], stored: Stored, rows: Rows) -> List<Spot> {
  bindings = paired_keys(expected, stored, rows)
  var wrong = List<Spot>()
  for t, wanted in expected {
    for r, row in wanted.rows {
      partner = rows[t][r] else continue
      for c, cell in row {
        if fill_in(cell, bindings) != stored[t][partner][c] { wrong.push((t, r, c)) }
      }
    }
  }

  wrong
}

pub fn mistakes(expected: [ExpectedTable], stored: Stored, rows: Rows) -> Int {
  var count = 0, seen = Set<Text>()
  for t, wanted in expected {
    for r, row in wanted.rows {
      is_named_here = label_of(wanted, row) is some(label) and seen.add(label)
      if rows[t][r] is none {
        count += row.size - if is_named_here { 1 } else { 0 }
      }
    }
  }

  for (t, r, c) in wrong_cells(expected, stored, rows) {
    cell = expected[t].rows[r][c]
    fellows = indexes(rows[t].size).filter(each => expected[t].rows[each][c] == cell)
    held = fellows.filter_map(each => rows[t][each].map(partner => copy stored[t][partner][c]))
    are_one = cell is :label(_) and held.size == fellows.size and Set.of(held).size == 1
    if not are_one or r == fellows[0] { count += 1 }
  }

  count
}

// Returns what settles a tie: first a pairing's rows that have the right values, and then its right
// cells, not counting the label that first names a row.
pub fn agreement(expected: [ExpectedTable], stored: Stored, rows: Rows) -> (Int, Int) {
  wrong = wrong_cells(expected, stored, rows)
  var alike = 0, right = 0, seen = Set<Text>()
  for t, wanted in expected {
    for r, row in wanted.rows {
      is_named_here = label_of(wanted, row) is some(label) and seen.add(label)
      if rows[t][r] is none { continue }

      columns = wrong.filter(spot => spot.0 == t and spot.1 == r).map(spot => spot.2)
      if columns.all(c => wanted.rows.any(each => each[c] is :label(_))) { alike += 1 }
      right += row.size - columns.size - if is_named_here { 1 } else { 0 }
    }
  }

  (alike, right)
}

// The greater is the better pairing.
pub type Closeness = (Int, (Int, Int))

pub fn closeness(expected: [ExpectedTable], stored: Stored, rows: Rows) -> Closeness {
  (-mistakes(expected, stored, rows), agreement(expected, stored, rows))
}

// Tries every pairing.
pub fn best_closeness(expected: [ExpectedTable], stored: Stored) -> Closeness {
  unpaired: Rows = expected.map(wanted => wanted.rows.map(_ => none))
  completions(stored, unpaired).map(rows => closeness(expected, stored, rows)).max()
    else panic("there's a pairing")
}

// A report leaves out the pairs that have nothing in common. This puts them back in the best way.
pub fn chosen_closeness(expected: [ExpectedTable], stored: Stored, shown: Rows) -> Closeness {
  agreed = agreement(expected, stored, shown)
  all = completions(stored, shown).map(rows => closeness(expected, stored, rows))
  all.filter(each => each.1 == agreed).max()
    else panic("two unpaired rows have something in common")
}

// Returns the ways to pair more rows.
fn completions(stored: Stored, start: Rows) -> List<Rows> {
  var pairings: List<Rows> = [[]]
  for t, partners in start {
    options = table_pairings(partners, stored[t].size)
    pairings = pairings.flat_map(rows => options.map(option => rows + [option]))
  }

  pairings
}

// Pairing one more row never makes it less close, so this lists only those with no room for one.
fn table_pairings(given: [Int?], actual_count: Int) -> List<List<Int?>> {
  free = List.filled_by(actual_count, at => some(at)).filter(at => not given.has(at))
  var pairings: List<List<Int?>> = [[]]
  for partner in given {
    pairings = pairings.flat_map(start => {
      options = if partner is none { free.filter(at => not start.has(at)) } else { [] }
      (options + [partner]).map(option => start + [option])
    })
  }

  pairings.filter(each => each.count(at => at is not none) == min(given.size, actual_count))
}
