// Makes tidy tables look like real ones, without changing whether they match.

import random { Rng }
import unknownkeys { ActualTable, Cell, ExpectedTable, Value }
import ./lists { indexes }
import ./worlds { World }

pub fn disguised(edit rng: Rng, take world: World) -> World {
  respell_numbers(edit world, Spelling.all[rng.below(Spelling.all.size)])
  if rng.chance(0.2) {
    world.expected.push(ExpectedTable { name: "empty", key: "c0", columns: ["c0"], rows: [] })
    world.actual.push(ActualTable { name: "empty", columns: ["c0"], rows: [] })
  }

  for edit wanted in world.expected {
    shuffle_columns(edit rng, edit wanted.columns, edit wanted.rows)
  }

  for edit stored in world.actual {
    for _ in 0..rng.below(3) { add_unchecked_column(edit rng, edit stored) }
    shuffle_columns(edit rng, edit stored.columns, edit stored.rows)
  }

  if rng.chance(0.5) {
    world.actual.push(ActualTable { ..world.actual[0], name: "unchecked" })
  }

  rng.shuffle(edit world.expected)
  rng.shuffle(edit world.actual)
  world
}

// Each spelling keeps different numbers different, though some only just.
type Spelling = number | extreme | digits | letters | uuid | zeros | flag | mixed

fn spell(number: Int, spelling: Spelling) -> Cell {
  match spelling {
    :number => :int(number)
    :extreme =>
      :int(if number % 2 == 0 { Int.min_value() + number } else { Int.max_value() - number + 1 })
    :digits => :text("{number}")
    :letters => :text(["", "e", "E", "é"][number % 4] + " ".repeat(number / 4))
    :uuid => :bytes(List.filled(15, u8(255)) + [u8(number)])
    :zeros => :bytes(List.filled(number, u8(0)))
    :flag => if number < 2 { :bool(number == 1) } else { :int(number - 2) }
    :mixed => match number % 3 {
      0 => :int(number / 3)
      1 => :text("{number / 3}")
      else => :bytes(concat(["{number / 3}"]))
    }
  }
}

fn respell_numbers(edit world: World, spelling: Spelling) {
  for edit wanted in world.expected {
    for edit row in wanted.rows {
      for edit cell in row {
        if cell is :int(number) { cell = spell(number, spelling) }
      }
    }
  }

  for edit stored in world.actual {
    for edit row in stored.rows {
      for edit value in row {
        if value is :int(number) {
          value = spell(number, spelling).value() else panic("a label")
        }
      }
    }
  }
}

// The column has other cells' values, so reading it by mistake can look right.
fn add_unchecked_column(edit rng: Rng, edit stored: ActualTable) {
  pool = stored.rows.flatten() + [Value.null]
  stored.columns.push("extra{stored.columns.size}")
  for edit row in stored.rows { row.push(pool[rng.below(pool.size)]) }
}

fn shuffle_columns<T: Copy + Owned>(
  edit rng: Rng,
  edit names: List<Text>,
  edit rows: List<List<T>>,
) {
  var order = indexes(names.size)
  rng.shuffle(edit order)
  names = order.map(c => names[c])
  for edit row in rows { row = order.map(c => row[c]) }
}
