// Puts a pairing of numbered rows back into the caller's terms.

import ../checks/rules { Bindings, Match }
import ../closest/closest { Closest }
import ../closest/pairing { Pairing }
import ../input/old_rows { Damage, NumberedRow, SpareRow }
import ../input/problem { Problem }
import ../input/sorting { Positions }
import ../tables { ExpectedTable, Value }
import ./differences {
  ChangedCell, LostRow, MissingRow, Miswired, PartialMatch, Place, UnexpectedRow, WrongValue,
}

// `problem`, `numbers` and `damage` are those of a Remainder.
pub data Reporter {
  expected: [ExpectedTable],
  problem: read Problem,
  numbers: [Int],
  damage: read Damage,
  positions: read Positions,
}

// Returns the index in the caller's table of one of the problem's actual rows.
fn Reporter.actual_position(self, at: Int) -> Int { @positions.actual[@numbers[at]] }

pub fn Reporter.describe_match(self, partners: [Int]) -> Match {
  var rows = @expected.map(wanted => List.filled(wanted.rows.size, 0))
  for at, row in @problem.expected {
    rows[row.table_id][@positions.expected[at]] = @actual_position(partners[at])
  }

  Match { bindings: match_bindings(@problem, partners), rows }
}

pub fn match_bindings(problem: Problem, partners: [Int]) -> Bindings {
  var bindings = copy problem.picked.keys
  for label, home in problem.homes { bindings[label] = key_value(problem, partners[home]) }
  bindings
}

pub fn Reporter.describe_mismatch(self, closest: Closest) -> PartialMatch {
  pairing = closest.pairing
  var partial = PartialMatch {
    bindings: partial_bindings(@problem, pairing),
    rows: @expected.map(wanted => List.filled_by(wanted.rows.size, _ => none)),
    is_best: closest.is_best,
  }

  for at in @callers_order() {
    table_id = @problem.expected[at].table_id
    expected_row = @positions.expected[at]
    if pairing.partner(at) is some(partner) {
      partial.rows[table_id][expected_row] = @actual_position(partner)
      @add_wrong_cells(edit partial, pairing, at, partner)
    } else {
      wanted = @expected[table_id]
      cells = wanted.rows[expected_row]
      partial.missing_rows.push(MissingRow { table_name: wanted.name, expected_row, cells })
    }
  }

  partial.unexpected_rows = @unexpected_rows(pairing)
  @add_damage(edit partial)
  partial
}

fn Reporter.unexpected_rows(self, pairing: Pairing) -> List<UnexpectedRow> {
  var spares = copy @damage.not_gone
  for at, actual in @problem.actual {
    if pairing.owners[at] is not none { continue }
    values = actual.cells.map(value => copy @problem.values.key_at(value))
    row = NumberedRow { table_id: actual.table_id, number: @numbers[at], values }
    spares.push(SpareRow { row })
  }

  spares.sort_by(spare => (spare.row.table_id, @positions.actual[spare.row.number]))
  spares.map(spare => UnexpectedRow {
    table_name: @expected[spare.row.table_id].name,
    actual_row: @positions.actual[spare.row.number],
    values: spare.row.values,
    key_kept_by: spare.key_kept_by,
  })
}

fn Reporter.add_damage(self, edit partial: PartialMatch) {
  for (was, now) in @damage.changed.sorted_by(each => @old_place(each.0)) {
    wanted = @expected[was.table_id]
    for c, column in wanted.columns {
      if was.values[c] == now.values[c] { continue }
      partial.changed_cells.push(ChangedCell {
        table_name: wanted.name,
        old_row: @positions.old_rows[was.number],
        actual_row: @positions.actual[now.number],
        column,
        was: was.values[c],
        found: now.values[c],
      })
    }
  }

  partial.lost_rows = @damage.lost.sorted_by(was => @old_place(was)).map(was => LostRow {
    table_name: @expected[was.table_id].name,
    old_row: @positions.old_rows[was.number],
    values: was.values,
  })
}

fn Reporter.old_place(self, was: NumberedRow) -> (Int, Int) {
  (was.table_id, @positions.old_rows[was.number])
}

// Returns the numbers of the expected rows, in the order that the caller gave them.
fn Reporter.callers_order(self) -> List<Int> {
  rows = List.filled_by(@problem.expected.size, at => at)
  rows.sorted_by(at => (@problem.expected[at].table_id, @positions.expected[at]))
}

fn Reporter.add_wrong_cells(
  self,
  edit partial: PartialMatch,
  pairing: Pairing,
  at: Int,
  partner: Int,
) {
  row = @problem.expected[at]
  wanted = @expected[row.table_id]
  for c, want in row.cells {
    if not pairing.is_wrong(@problem, at, c) { continue }

    place = Place {
      table_name: wanted.name,
      expected_row: @positions.expected[at],
      actual_row: @actual_position(partner),
      row_label: @label_of(at),
      column: wanted.columns[c],
    }

    value = @problem.actual[partner].cells[c]
    found = @problem.values.key_at(value)
    right = pairing.wanted_value(@problem, want).map(number => copy @problem.values.key_at(number))
    if wanted.rows[place.expected_row][c] is :label(label) {
      found_label = @label_with_key(pairing, @table_of(label), value)
      partial.miswired.push(Miswired { place, label, key: right, found, found_label })
    } else {
      partial.wrong_values.push(WrongValue {
        place,
        wanted: right else panic("it's not a label"),
        found,
      })
    }
  }
}

// Returns the table that a label takes its key from.
fn Reporter.table_of(self, label: Text) -> Int {
  @problem.picked.table_ids.get(label) else @problem.expected[@problem.homes[label]].table_id
}

fn Reporter.label_of(self, at: Int) -> Text? {
  table_id = @problem.expected[at].table_id
  cells = @expected[table_id].rows[@positions.expected[at]]
  if cells[try @problem.tables[table_id].key_column] is :label(label) { label } else { none }
}

// Returns the label of a table's row that has this key. A label that's a key in an earlier table
// too may stand for another key, and then it can't be shown with this one.
fn Reporter.label_with_key(self, pairing: Pairing, table_id: Int, key: Int) -> Text? {
  if picked_label(@problem, table_id, key) is some(label) { return label }
  owner = try pairing.owners[try @problem.tables[table_id].row_by_key.get(key)]
  key_column = try @problem.tables[table_id].key_column
  if pairing.is_wrong(@problem, owner, key_column) { none } else { @label_of(owner) }
}

// Returns the label from a pick that has this key in a table, if there is one.
fn picked_label(problem: Problem, table_id: Int, key: Int) -> Text? {
  copy try problem.picked.labels.get((table_id, problem.values.key_at(key)))
}

fn partial_bindings(problem: Problem, pairing: Pairing) -> Bindings {
  disputed = disputed_homes(problem, pairing)
  var bindings = copy problem.picked.keys
  for label, home in problem.homes {
    if pairing.partner(home) is some(partner) and not disputed.has(home) {
      bindings[label] = key_value(problem, partner)
    }
  }

  bindings
}

// A label that's a key in two tables gets its key from the first. In a mismatch, another label of
// the second table may have the same key, and then whichever doesn't have it there stays unbound.
// A pick's label is always bound, so any other gives way to it.
fn disputed_homes(problem: Problem, pairing: Pairing) -> Set<Int> {
  var holders = Map<(Int, Int), Int>(), doubtful = List<(Int, (Int, Int))>()
  for at, row in problem.expected {
    c = problem.tables[row.table_id].key_column else continue
    home = match row.cells[c] {
      :own_key => at
      :key_of(first) => first
      :value(_) => continue
    }

    key = (row.table_id, problem.key(pairing.partner(home) else continue))
    is_picked = picked_label(problem, key.0, key.1) is not none
    holders.get_or_insert(key, Int(is_picked)) += 1
    if is_picked or pairing.is_wrong(problem, at, c) { doubtful.push((home, key)) }
  }

  Set.of(doubtful.filter_map(((home, key)) => if holders[key] > 1 { home } else { none }))
}

fn key_value(problem: Problem, actual_row: Int) -> Value {
  problem.values.key_at(problem.key(actual_row))
}
