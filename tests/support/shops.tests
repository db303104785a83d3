// A shop's tables, for planting faults among many look-alikes.

import random { Rng }
import unknownkeys { ActualTable, Cell, ExpectedTable, Value }
import ./lists { indexes }
import ./random_worlds { shuffled }
import ./worlds { World }

// Customers have orders, and orders have lines. Each table's rows have `variety` different values,
// so with a variety of 1, only the references tell them apart.
pub fn shop(edit rng: Rng, order_count: Int, variety: [Int; 3]) -> World {
  var world = World {}
  sizes = [order_count / 4, order_count, order_count * 3]
  var parent_keys = List<Int>()
  for t, name in ["customers", "orders", "lines"] {
    columns: List<Text> = ["id", "parent", "kind", "state"]
    var wanted = ExpectedTable { name, key: "id", columns, rows: [] }
    var stored = ActualTable { name, columns, rows: [] }
    var keys = indexes(sizes[t])
    rng.shuffle(edit keys)
    for row, key in keys {
      kind = rng.below(variety[t])
      parent = if t == 0 { none } else { rng.below(parent_keys.size) }
      reference = if parent is some(at) { Cell.label("{t - 1}.{at}") } else { :null }
      parent_key = if parent is some(at) { Value.int(parent_keys[at]) } else { :null }
      wanted.rows.push([:label("{t}.{row}"), reference, :int(kind), :text("ok")])
      stored.rows.push([:int(key), parent_key, :int(kind), :text("ok")])
    }

    world.expected.push(wanted)
    world.actual.push(stored)
    parent_keys = keys
  }

  shuffled(edit rng, world)
}

pub type Fault = miswired_order | miswired_line | wrong_order | wrong_customer | lost_line

pub fn plant(edit rng: Rng, edit world: World, fault: Fault) {
  t = match fault {
    :wrong_customer => 0
    :miswired_order | :wrong_order => 1
    :miswired_line | :lost_line => 2
  }

  row = rng.below(world.actual[t].rows.size)
  match fault {
    :miswired_order | :miswired_line => {
      world.actual[t].rows[row][1] = :int(rng.below(world.actual[t - 1].rows.size))
    }
    :wrong_order | :wrong_customer => world.actual[t].rows[row][3] = :text("wrong")
    :lost_line => _ = world.actual[t].rows.remove(row)
  }
}
