// Random tables that weren't empty to begin with.

import random { Rng }
import unknownkeys {
  ActualTable, Cell, Outcome, Pick, PickKind, Snapshot, Value, compare, default_budget,
}
import ../models/history_model { History }
import ./disguises { disguised }
import ./random_worlds { damage, matching_world, shuffled }

pub fn outcome(history: History, budget: Size = default_budget) -> Outcome {
  compare(history.world.expected, history.world.actual, budget, history.snapshot)
}

// Returns a history that matches, unless it's given some faults.
pub fn random_history(edit rng: Rng, max_rows: Int, fault_count: Int, may_reuse: Bool) -> History {
  var history = History {
    world: matching_world(edit rng, max_rows),
    snapshot: Snapshot { tables: [] },
  }

  for t in 0..history.world.expected.size {
    history.make_rows_old(edit rng, t)
    for n in 0..rng.below(3) {
      history.add_gone_row(edit rng, t, max_rows + n, fault_count > 0)
    }
  }

  if may_reuse {
    for t in 0..history.world.expected.size { history.reuse_keys(edit rng, t, fault_count > 0) }
  }

  for _ in 0..fault_count { damage(edit rng, edit history.world) }
  reordered(edit rng, disguised_history(edit rng, history))
}

// Puts some rows in the snapshot, where an unchecked column has a tag to pick each one by. Some of
// them are no longer expected, and the others held something else before.
fn History.make_rows_old(edit self, edit rng: Rng, t: Int) {
  stored = copy @world.actual[t]
  has_key = @world.expected[t].key is not none
  @snapshot.tables.push(ActualTable {
    name: stored.name,
    columns: stored.columns + ["tag"],
    rows: [],
  })

  old_share = [0.0, 0.4, 0.7][rng.below(3)]
  for r, row in reverse stored.rows {
    if not rng.chance(old_share) { continue }

    var was = row + [Value.text("r{r}")]
    if has_key { @make_key_known(edit rng, t, r) }
    if not has_key or rng.chance(0.5) {
      _ = @world.expected[t].rows.remove(r)
    } else if row.size > 1 {
      was[rng.between(1, row.size - 1)] = :int(rng.below(3))
    }

    @snapshot.tables[t].rows.push(was)
  }
}

// Picks an old row's label, or else spells its key out everywhere.
fn History.make_key_known(edit self, edit rng: Rng, t: Int, r: Int) {
  :label(label) = copy @world.expected[t].rows[r][0] else {
    if rng.chance(0.3) { @add_pick(t, "tag", :text("r{r}"), :label("spare {t} {r}")) }
    return
  }

  if @snapshot.picks.any(pick => pick.kind == :label(label)) { return }
  if rng.chance(0.7) {
    @add_pick(t, "tag", :text("r{r}"), :label(label))
    return
  }

  for edit wanted in @world.expected {
    for edit row in wanted.rows {
      for edit cell in row {
        if cell == :label(label) { cell = :int(r) }
      }
    }
  }
}

// The row looks like one that's stored, so that it could pass for it.
fn History.add_gone_row(edit self, edit rng: Rng, t: Int, key: Int, may_stay: Bool) {
  var row = copy @world.actual[t].rows[rng.below(@world.actual[t].rows.size)]
  has_key = @world.expected[t].key is not none
  if has_key { row[0] = :int(key) }
  if may_stay and rng.chance(0.15) { @world.actual[t].rows.push(row) }
  @snapshot.tables[t].rows.push(row + [Value.text("g{key}")])

  @pick_as_gone(t, key, has_key and rng.chance(0.5))
}

// Gives some new rows the keys of gone ones, which held the same or what another row does. It's a
// fault if the table isn't named, or if such a gone row has a label.
fn History.reuse_keys(edit self, edit rng: Rng, t: Int, may_be_faulty: Bool) {
  if @world.expected[t].key is none { return }
  if not may_be_faulty or rng.chance(0.9) { @snapshot.reusing_keys.push("t{t}") }

  stored = copy @world.actual[t].rows
  known = @known_keys(t) + @old_rows()[t].map(row => copy row[0])
  for key, row in stored {
    if known.has(row[0]) or rng.chance(0.3) { continue }

    was = stored[if rng.chance(0.5) { key } else { rng.below(stored.size) }]
    @snapshot.tables[t].rows.push([row[0]].list() + was[1..] + [Value.text("g{key}")])
    @pick_as_gone(t, key, may_be_faulty and rng.chance(0.1))
  }
}

fn History.pick_as_gone(edit self, t: Int, key: Int, has_label: Bool) {
  if has_label {
    @add_pick(t, "tag", :text("g{key}"), :label("gone {t} {key}"))
    @add_pick(t, "c0", :label("gone {t} {key}"), :gone)
  } else {
    @add_pick(t, "tag", :text("g{key}"), :gone)
  }
}

fn History.add_pick(edit self, t: Int, column: Text, take cell: Cell, take kind: PickKind) {
  @snapshot.picks.push(Pick { table_name: "t{t}", values: [(column, cell)], kind })
}

// The snapshot is disguised among the actual tables, so that its numbers are spelled like theirs.
fn disguised_history(edit rng: Rng, take history: History) -> History {
  for before in history.snapshot.tables {
    history.world.actual.push(ActualTable { ..before, name: "old {before.name}" })
  }

  world = disguised(edit rng, history.world)
  tables = world.actual.filter_map(each => {
    if each.name == "empty" { return each }
    ActualTable { ..each, name: try each.name.strip_prefix("old ") }
  })

  History { world, snapshot: Snapshot { ..history.snapshot, tables } }
}

pub fn reordered(edit rng: Rng, take history: History) -> History {
  for edit before in history.snapshot.tables { rng.shuffle(edit before.rows) }
  History { ..history, world: shuffled(edit rng, history.world) }
}
