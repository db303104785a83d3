// Sets of tables that have no link to each other, compared in one call. Each is small enough to try
// every pairing of, and the best pairing of them all is the best of each.

import random { Rng }
import unknownkeys { ActualTable, Cell, ExpectedTable, Value, default_budget }
import ./models/model
import ./support/plans { planned_world, rows_of }
import ./support/random_worlds { damage, matching_world }
import ./support/worlds { World }

// Three tables of distinct rows, each referring to the one before, with two values swapped.
fn with_swapped_values(edit rng: Rng) -> World {
  size = rng.between(2, 3)
  plans = List.filled_by(3, t => {
    rows_of(t, size, row => [:number(row), if t == 0 { :null } else { :key_of(t - 1, row) }])
  })

  var world = planned_world(edit rng, plans)
  world.actual[rng.below(3)].rows.edit_two(0, 1, (a, b) => swap(edit a[1], edit b[1]))
  world
}

// One table of plain values, whose two sides are drawn apart.
fn with_no_links(edit rng: Rng) -> World {
  columns = List.filled_by(rng.between(2, 3), c => "c{c}")
  cells = List.filled_by(rng.between(2, 4), _ => columns.map(_ => Cell.int(rng.below(3))))
  values = List.filled_by(rng.between(2, 4), _ => columns.map(_ => Value.int(rng.below(3))))
  World {
    expected: [ExpectedTable { name: "t", columns, rows: cells }],
    actual: [ActualTable { name: "t", columns, rows: values }],
  }
}

fn with_any_faults(edit rng: Rng) -> World {
  var world = matching_world(edit rng, 2)
  for _ in 0..rng.between(1, 4) { damage(edit rng, edit world) }
  world
}

// Gives each part's tables and labels names of their own.
fn side_by_side(parts: [World]) -> World {
  var whole = World {}
  for n, each in parts {
    for wanted in each.expected {
      rows = wanted.rows.map(row => {
        row.map(cell => if cell is :label(label) { Cell.label("{n} {label}") } else { copy cell })
      })

      whole.expected.push(ExpectedTable { ..wanted, name: "{n} {wanted.name}", rows })
    }

    for stored in each.actual {
      whole.actual.push(ActualTable { ..stored, name: "{n} {stored.name}" })
    }
  }

  whole
}

test "a pairing that's called the best is the best of each part" (seed: u32) {
  var rng = random.new(seed)
  var parts: List<World> = [with_swapped_values(edit rng), with_no_links(edit rng)]
  parts.push(if rng.chance(0.5) { with_no_links(edit rng) } else { with_any_faults(edit rng) })
  rng.shuffle(edit parts)
  whole = side_by_side(parts)
  for budget in [0, 100, 1000, default_budget] {
    :mismatched(partial) = whole.outcome(budget) else continue
    expect partial.is_best or budget < default_budget
    if not partial.is_best { continue }

    var first = 0
    for each in parts {
      stored = model.stored_rows(each)
      rows = copy partial.rows[first..first + stored.size]
      expect model.chosen_closeness(each.expected, stored, rows)
        == model.best_closeness(each.expected, stored)
      first += stored.size
    }
  }
}
