// Puts a pairing of numbered rows back into the caller's terms.

import ./closest { Closest }
import ./differences {
  ChangedCell, LostRow, MissingRow, Miswired, PartialMatch, Place, UnexpectedRow, WrongValue,
}
import ./old_rows { Damage, NumberedRow, Remainder }
import ./pairing { Pairing }
import ./problem { Problem, Row }
import ./rules { Bindings, Match }
import ./sorting { Positions }
import ./tables { ExpectedTable, Value }

pub type Reporter {
  expected: [ExpectedTable],
  problem: read Problem,
  damage: read Damage,
  positions: read Positions,
  // For each of the problem's actual rows, its index in the caller's table.
  actual_positions: List<Int>,
}

pub fn Reporter.new(
  expected: [ExpectedTable],
  remainder: Remainder,
  positions: Positions,
) -> Reporter {
  actual_positions = remainder.numbers.map(number => positions.actual[number])
  Reporter {
    expected,
    problem: remainder.problem,
    damage: remainder.damage,
    positions,
    actual_positions,
  }
}

pub fn Reporter.describe_match(self, partners: [Int]) -> Match {
  var rows = @expected.map(wanted => List.filled(wanted.rows.size, 0))
  for at, row in @problem.expected {
    rows[row.table_id][@positions.expected[at]] = @actual_positions[partners[at]]
  }

  Match { bindings: match_bindings(@problem, partners), rows }
}

pub fn match_bindings(problem: Problem, partners: [Int]) -> Bindings {
  var bindings: Bindings = Map()
  for label, home in problem.homes { bindings[label] = key_value(problem, partners[home]) }
  bindings
}

pub fn Reporter.describe_mismatch(self, closest: Closest) -> PartialMatch {
  pairing = closest.pairing
  var partial = PartialMatch {
    bindings: partial_bindings(@problem, pairing),
    rows: @expected.map(wanted => List.filled_by(wanted.rows.size, _ => none)),
    is_best: closest.is_best,
  }

  for at in callers_order(@problem.expected, @positions.expected) {
    table_id = @problem.expected[at].table_id
    expected_row = @positions.expected[at]
    if pairing.partner(at) is some(partner) {
      partial.rows[table_id][expected_row] = @actual_positions[partner]
      @add_wrong_cells(edit partial, pairing, at, partner)
    } else {
      wanted = @expected[table_id]
      cells = wanted.rows[expected_row]
      partial.missing_rows.push(MissingRow { table_name: wanted.name, expected_row, cells })
    }
  }

  for at in callers_order(@problem.actual, @actual_positions) {
    if pairing.owners[at] is not none { continue }
    row = @problem.actual[at]
    partial.unexpected_rows.push(UnexpectedRow {
      table_name: @expected[row.table_id].name,
      actual_row: @actual_positions[at],
      values: row.cells.map(value => @problem.values.key_at(value)),
    })
  }

  @add_damage(edit partial)
  partial
}

fn Reporter.add_damage(self, edit partial: PartialMatch) {
  for (was, now) in @damage.changed.sorted_by(each => @old_place(each.0)) {
    wanted = @expected[was.table_id]
    for c, column in wanted.columns {
      if was.values[c] == now.values[c] { continue }
      partial.changed_cells.push(ChangedCell {
        table_name: wanted.name,
        old_row: @positions.old_rows[was.number],
        actual_row: @positions.actual[now.number],
        column,
        was: was.values[c],
        found: now.values[c],
      })
    }
  }

  partial.lost_rows = @damage.lost.sorted_by(was => @old_place(was)).map(was => LostRow {
    table_name: @expected[was.table_id].name,
    old_row: @positions.old_rows[was.number],
    values: was.values,
  })
}

fn Reporter.old_place(self, was: NumberedRow) -> (Int, Int) {
  (was.table_id, @positions.old_rows[was.number])
}

// Returns the numbers of one side's rows, in the order that the caller gave them.
fn callers_order<C: Owned>(rows: [Row<C>], positions: [Int]) -> List<Int> {
  List.filled_by(rows.size, at => at).sorted_by(at => (rows[at].table_id, positions[at]))
}

fn Reporter.add_wrong_cells(
  self,
  edit partial: PartialMatch,
  pairing: Pairing,
  at: Int,
  partner: Int,
) {
  row = @problem.expected[at]
  wanted = @expected[row.table_id]
  for c, want in row.cells {
    if not pairing.is_wrong(@problem, at, c) { continue }

    place = Place {
      table_name: wanted.name,
      expected_row: @positions.expected[at],
      actual_row: @actual_positions[partner],
      row_label: @label_of(at),
      column: wanted.columns[c],
    }

    value = @problem.actual[partner].cells[c]
    found = @problem.values.key_at(value)
    match want {
      :value(right) => partial.wrong_values.push(WrongValue {
        place,
        wanted: @problem.values.key_at(right),
        found,
      })
      :key_of(home) => {
        label = @label_of(home) else panic("only a labeled row is referred to")
        key = pairing.partner(home).map(target => key_value(@problem, target))
        found_label = @label_with_key(pairing, home, value)
        partial.miswired.push(Miswired { place, label, key, found, found_label })
      }
      :own_key => panic("any key will do for a row's own label")
    }
  }
}

fn Reporter.label_of(self, at: Int) -> Text? {
  table_id = @problem.expected[at].table_id
  cells = @expected[table_id].rows[@positions.expected[at]]
  if cells[try @problem.tables[table_id].key_column] is :label(label) { label } else { none }
}

// Returns the label of the row that has this key, in the table of `home`. A label that's a key in
// an earlier table too may stand for another key, and then it can't be shown with this one.
fn Reporter.label_with_key(self, pairing: Pairing, home: Int, key: Int) -> Text? {
  owner = try pairing.owners[try @problem.referent(home, key)]
  key_column = try @problem.tables[@problem.expected[owner].table_id].key_column
  if pairing.is_wrong(@problem, owner, key_column) { none } else { @label_of(owner) }
}

fn partial_bindings(problem: Problem, pairing: Pairing) -> Bindings {
  disputed = disputed_homes(problem, pairing)
  var bindings: Bindings = Map()
  for label, home in problem.homes {
    if pairing.partner(home) is some(partner) and not disputed.has(home) {
      bindings[label] = key_value(problem, partner)
    }
  }

  bindings
}

// A label that's a key in two tables gets its key from the first. In a mismatch, another label of
// the second table may have the same key, and then whichever doesn't have it there stays unbound.
fn disputed_homes(problem: Problem, pairing: Pairing) -> Set<Int> {
  var holders = Map<(Int, Int), Int>(), doubtful = List<(Int, (Int, Int))>()
  for at, row in problem.expected {
    c = problem.tables[row.table_id].key_column else continue
    home = match row.cells[c] {
      :own_key => at
      :key_of(first) => first
      :value(_) => continue
    }

    key = (row.table_id, problem.key(pairing.partner(home) else continue))
    holders.increment(key)
    if pairing.is_wrong(problem, at, c) { doubtful.push((home, key)) }
  }

  Set.of(doubtful.filter_map(((home, key)) => if holders[key] > 1 { home } else { none }))
}

fn key_value(problem: Problem, actual_row: Int) -> Value {
  problem.values.key_at(problem.key(actual_row))
}
