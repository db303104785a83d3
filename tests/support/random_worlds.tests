// Random tables that are full of look-alikes. Every table numbers its keys from 0, and plain values
// are the same small numbers, so that a cell can often be misread.

import random { Rng }
import unknownkeys { ActualTable, Cell, ExpectedTable, Value }
import ./disguises { disguised }
import ./worlds { World }

// Returns tables that match, with up to `max_rows` in each. They're tidy: a key is a number in the
// first column, and both sides have the same tables and columns in the same order.
pub fn matching_world(edit rng: Rng, max_rows: Int) -> World {
  sizes = List.filled_by(rng.between(1, 3), _ => rng.between(1, max_rows))
  var keys = List<List<Cell>>()
  for t, size in sizes {
    has_key = t == 0 or rng.chance(0.7)
    odd_share = if rng.chance(0.3) { 0.4 } else { 0.0 }
    keys.push(List.filled_by(if has_key { size } else { 0 }, r => {
      if not rng.chance(odd_share) { return Cell.label("t{t}r{r}") }
      earlier = keys.filter_map(each => each.get(r).map(key => copy key))
      rng.choice(earlier + [Cell.int(r)]) else panic("there's a choice")
    }))
  }

  var world = World {}
  for t, size in sizes {
    has_key = not keys[t].is_empty()
    var columns = List.filled_by(rng.between(0, 3), _ => random_column(edit rng, keys, size))
    if has_key { columns.insert(0, keys[t]) }
    names = List.filled_by(columns.size, c => "c{c}")
    rows = List.filled_by(size, r => columns.map(column => column[r]))
    key = if has_key { some(names[0]) } else { none }
    world.expected.push(ExpectedTable { name: "t{t}", key, columns: names, rows })
    stored = rows.map(row => row.map(stored_value))
    world.actual.push(ActualTable { name: "t{t}", columns: names, rows: stored })
  }

  rename_labels(edit rng, edit world)
  world
}

fn random_column(edit rng: Rng, keys: [List<Cell>], size: Int) -> List<Cell> {
  plain: List<Cell> = [:int(0), :int(1), :null]
  target = keys[rng.below(keys.size)]
  if target.size == size and rng.chance(0.6) { return rng.sample(target, size) }

  pool = match rng.below(4) {
    0 => plain[..rng.between(1, 2)].list()
    1 if not target.is_empty() => copy target
    2 => target + plain
    else => keys.flatten()
  }

  List.filled_by(size, _ => pool[rng.below(pool.size)])
}

// The label of row r stands for key r.
fn stored_value(cell: Cell) -> Value {
  if cell is not :label(label) { return cell.value() else panic("it's not a label") }
  :int(label.cut('r').1?.to_int() else panic("a label ends in its row"))
}

// Renames the labels at random, so that their order gives away nothing about their keys.
fn rename_labels(edit rng: Rng, edit world: World) {
  var names = Map<Text, Text>()
  for edit wanted in world.expected {
    for edit row in wanted.rows {
      for edit cell in row {
        if cell is :label(label) {
          cell = :label(copy names.get_or_insert(label, "{rng.below(1000)}{label}"))
        }
      }
    }
  }
}

// Makes one change to the actual rows of tidy tables, which may or may not spoil the match.
pub fn damage(edit rng: Rng, edit world: World) {
  t = rng.below(world.actual.size)
  first = if world.expected[t].key is none { 0 } else { 1 }
  edit stored = world.actual[t]
  if stored.rows.is_empty() { return }

  r = rng.below(stored.rows.size)
  other = rng.below(stored.rows.size)
  kind = rng.below(10)
  if kind == 0 {
    _ = stored.rows.remove(r)
  } else if kind == 1 {
    var extra = copy stored.rows[r]
    if first == 1 { extra[0] = unused_key(stored) }
    stored.rows.push(extra)
  } else if kind == 2 and first == 1 {
    stored.rows[r][0] = unused_key(stored)
  } else if stored.columns.size > first {
    c = rng.between(first, stored.columns.size - 1)
    value = if kind < 5 { Value.int(rng.below(4)) } else { stored.rows[other][c] }
    before = replace(edit stored.rows[r][c], value)
    if kind >= 5 { stored.rows[other][c] = before }
  }
}

fn unused_key(stored: ActualTable) -> Value {
  var key = 0
  while stored.rows.any(row => row[0] == :int(key)) { key += 1 }
  :int(key)
}

pub fn damaged_world(edit rng: Rng, max_rows: Int) -> World {
  var world = matching_world(edit rng, max_rows)
  for _ in 0..rng.below(4) { damage(edit rng, edit world) }
  shuffled(edit rng, disguised(edit rng, world))
}

pub fn shuffled(edit rng: Rng, take world: World) -> World {
  for edit wanted in world.expected { rng.shuffle(edit wanted.rows) }
  for edit stored in world.actual { rng.shuffle(edit stored.rows) }
  world
}
