// Compares the verdicts and refusals of random tables that have a snapshot with the slow model.

import random { Rng }
import unknownkeys { Cell, Invalid, Pick, PickKind }
import ./models/history_model { History }
import ./models/model
import ./support/random_histories { outcome, random_history }

test "with a snapshot, the verdict is the same as trying every binding" (seed: u32) {
  may_reuse = each(false, true)
  var rng = random.new(seed)
  for fault_count in [0, 1, 1, 2, 3] {
    history = random_history(edit rng, 4, fault_count, may_reuse)
    match outcome(history) {
      :matched(found) => {
        whole = history.written_out()
        expect model.fits(whole.expected, model.stored_rows(whole), found.bindings)
        expect not history.stores_a_gone_key()
        expect history.labels_by_table().all(labels => model.have_own_keys(labels, found.bindings))
        expect Set.of(found.bindings.keys()) == Set.of(whole.expected.flat_map(model.labels_of))
      }
      :mismatched(_) => expect fault_count > 0 and not history.has_match()
      :undecided => panic("the budget is ample")
    }
  }
}

test "larger histories that were built to match do" (seed: u32) {
  may_reuse = each(false, true)
  var rng = random.new(seed)
  for _ in 0..5 {
    expect outcome(random_history(edit rng, 14, 0, may_reuse)) is :matched(_)
  }
}

// Its values are mostly those of some old row, so that it often fits.
fn random_pick(edit rng: Rng, history: History) -> Pick {
  before = history.snapshot.tables[rng.below(history.snapshot.tables.size)]
  labels = history.written_out().expected.flat_map(model.labels_of) + ["fresh"]
  r = rng.below(max(before.rows.size, 1))
  values = List.filled_by(if rng.chance(0.05) { 0 } else { rng.between(1, 2) }, _ => {
    c = rng.below(before.columns.size)
    cell = if r < before.rows.size and rng.chance(0.8) {
      history_model.as_cell(before.rows[r][c])
    } else {
      Cell.label(labels[rng.below(labels.size)])
    }

    (if rng.chance(0.03) { "unknown" } else { copy before.columns[c] }, cell)
  })

  kind = if rng.chance(0.3) { PickKind.gone } else { :label(labels[rng.below(labels.size)]) }
  Pick { table_name: before.name, values, kind }
}

test "a pick is refused just when the rules say so, and the others are followed" (seed: u32) {
  may_reuse = each(false, true)
  var rng = random.new(seed), history = random_history(edit rng, 3, 0, may_reuse)
  for _ in 0..10 {
    var longer = copy history
    longer.snapshot.picks.push(random_pick(edit rng, history))
    if longer.are_picks_refused() {
      expect outcome(longer) fails Invalid { fault: :bad_pick(at, _), .. }
        and at == history.snapshot.picks.size
    } else {
      history = longer
      expect (outcome(history) is :matched(_)) == history.has_match()
    }
  }
}
