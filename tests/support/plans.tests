// Builds matching tables of any shape, for planting faults in.

import random { Rng }
import unknownkeys { ActualTable, Cell, ExpectedTable, Value }
import ./lists { indexes }
import ./worlds { World }

// `key_of` has a table and a row.
pub type Entry = key_of(Int, Int) | number(Int) | null

// A table's rows. Each begins with its key.
pub type Plan = List<List<Entry>>

// Plans table `t`. `entries` gives what a row has after its key.
pub fn rows_of(t: Int, size: Size, entries: fn(Int) -> List<Entry>) -> Plan {
  List.filled_by(size, row => [Entry.key_of(t, row)] + entries(row))
}

// Both sides keep the plans' order. Each table's keys count from 0, and are dealt out at random.
pub fn planned_world(edit rng: Rng, plans: [Plan]) -> World {
  keys = plans.map(plan => rng.sample(indexes(plan.size), plan.size))
  var world = World {}
  for t, plan in plans {
    columns = List.filled_by(plan[0].size, c => "c{c}")
    cells = plan.map(row => row.map(expected_cell))
    values = plan.map(row => row.map(entry => stored_value(entry, keys)))
    world.expected.push(ExpectedTable { name: "t{t}", key: "c0", columns, rows: cells })
    world.actual.push(ActualTable { name: "t{t}", columns, rows: values })
  }

  world
}

fn expected_cell(entry: Entry) -> Cell {
  match entry {
    :key_of(t, row) => :label("{t}.{row}")
    :number(number) => :int(number)
    :null => :null
  }
}

fn stored_value(entry: Entry, keys: [List<Int>]) -> Value {
  match entry {
    :key_of(t, row) => :int(keys[t][row])
    :number(number) => :int(number)
    :null => :null
  }
}
