// Compares the partial matches of random tables that have a snapshot with the slow models.

import random
import unknownkeys { PartialMatch, default_budget }
import ./models/history_model { History }
import ./models/history_report_model { allowed_pairings, history_report, with_picked_rows }
import ./models/model { Rows }
import ./support/lists { indexes }
import ./support/outcomes { summary }
import ./support/random_histories { outcome, random_history, reordered }

fn expect_accurate(history: History, partial: PartialMatch) {
  right = history_report(history, partial.rows, partial.lost_rows, partial.is_best)
  expect partial.bindings == right.bindings
  expect partial.miswired == right.miswired
  expect partial.wrong_values == right.wrong_values
  expect partial.missing_rows == right.missing_rows
  expect partial.unexpected_rows == right.unexpected_rows
  expect partial.changed_cells == right.changed_cells
  expect partial.lost_rows == right.lost_rows
  for t, partners in partial.rows { expect allowed_pairings(history, t).has(partners) }
}

test "with a snapshot, the differences are exactly those of an allowed pairing" (
  seed: u32,
  budget: u8,
) {
  may_reuse = each(false, true)
  var rng = random.new(seed)
  for fault_count in 1..=5 {
    history = random_history(edit rng, 5, fault_count, may_reuse)
    if outcome(history, Int(budget) * 10) is :mismatched(partial) {
      expect_accurate(history, partial)
    }
  }
}

// Returns the closeness of each allowed pairing that keeps the pairs in `shown`. Pairing one more
// row never makes it less close, so this only tries those with no room for one.
fn closenesses(history: History, shown: Rows) -> List<model.Closeness> {
  var pairings: List<Rows> = [[]]
  for t, partners in shown {
    var options = allowed_pairings(history, t)
    fewest = options.map(option => option.count(at => at is none)).min()
    options.retain(option => {
      option.count(at => at is none) == fewest
        and indexes(option.size).all(r => partners[r] is none or partners[r] == option[r])
    })

    pairings = pairings.flat_map(rows => options.map(option => rows + [option]))
  }

  world = history.with_picked_tables()
  stored = model.stored_rows(world)
  pairings.map(rows => model.closeness(world.expected, stored, with_picked_rows(history, rows)))
}

test "a pairing that's called the best beats every other that's allowed" (seed: u32) {
  may_reuse = each(false, true)
  var rng = random.new(seed)
  for fault_count in [1, 2, 4, 8] {
    history = random_history(edit rng, 3, fault_count, may_reuse)
    best =
      closenesses(history, history.world.expected.map(wanted => wanted.rows.map(_ => none))).max()
    world = history.with_picked_tables()
    for budget in [0, 10, 100, default_budget] {
      :mismatched(partial) = outcome(history, budget) else continue
      expect partial.is_best or budget < default_budget
      if not partial.is_best { continue }

      // A report leaves out the pairs that have nothing in common.
      agreed = model.agreement(
        world.expected,
        model.stored_rows(world),
        with_picked_rows(history, partial.rows),
      )
      expect closenesses(history, partial.rows).filter(each => each.1 == agreed).max() == best
    }
  }
}

test "row order, in the snapshot too, changes only the positions" (seed: u32, budget: u8) {
  may_reuse = each(false, true)
  var rng = random.new(seed)
  for fault_count in 0..5 {
    history = random_history(edit rng, 8, fault_count, may_reuse)
    expect summary(outcome(history, budget))
      == summary(outcome(reordered(edit rng, history), budget))
  }
}
