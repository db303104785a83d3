// A column of references that's wrong in many rows, beside others that are right.

import random { Rng }
import unknownkeys { Value }
import ./support/lists { indexes }
import ./support/outcomes { blamed, difference_count }
import ./support/plans { Plan, planned_world, rows_of }
import ./support/worlds { Both, World, label, plain }

fn thing(kind: Str, i: Int) -> Both { label("{kind}{i}", i + 1) }

// Twenty of everything, and a sale for each product, store and day.
fn sales(stored_customer: Value) -> World {
  var world = World {}
  for kind in ["customer", "product", "store", "day"] {
    world.add_table("{kind}s id name", List.filled_by(20, i => [
      thing(kind, i),
      plain(:text("{kind}-{i}")),
    ]))
  }

  world.add_table("sales customer product store day", List.filled_by(8000, n => {
    (p, s, d) = (n / 400, n / 20 % 20, n % 20)
    [thing("customer", (p + s) % 20), thing("product", p), thing("store", s), thing("day", d)]
  }))

  for edit row in world.actual[4].rows { row[0] = stored_customer }
  world
}

test "if every sale has no customer, or the first one, only the customers are blamed" {
  set_time_limit(120s)
  (customer, count) = each((Value.null, 8000), (Value.int(1), 7600))
  world = sales(customer)
  partial = world.partial()
  expect blamed(partial) == "{count} miswired customer"
}

const side = 12

// Tables 0 to 3 have `side` rows each, and each row of table 4 refers to all four. The rows of
// tables 1 to 3 all differ, and no two rows of table 4 refer to the same three unless
// `has_repeats`.
fn facts(edit rng: Rng, has_look_alikes: Bool, has_repeats: Bool) -> World {
  var plans: List<Plan> = List.filled_by(4, t => {
    rows_of(t, side, row => [:number(if t == 0 and has_look_alikes { 0 } else { row })])
  })

  all = indexes(side.pow(3))
  size = rng.between(600, 1200)
  drawn = if has_repeats {
    List.filled_by(size, _ => rng.below(all.size))
  } else {
    rng.sample(all, size)
  }

  plans.push(rows_of(4, size, row => {
    n = drawn[row]
    [
      :key_of(1, n % side),
      :key_of(2, n / side % side),
      :key_of(0, rng.below(side)),
      :key_of(3, n / side / side),
    ]
  }))

  planned_world(edit rng, plans)
}

// The column of table 4 that refers to table 0.
const spoiled = 3

type Fault = null | constant | random | next_key | next_row

// Spoils that column in about `share` of the rows, and returns how many cells that changed.
fn spoil(edit rng: Rng, edit world: World, fault: Fault, share: F64) -> Int {
  before = world.actual[4].rows.map(row => copy row[spoiled])
  var count = 0
  for r, edit row in world.actual[4].rows {
    if not rng.chance(share) { continue }
    :int(key) = before[r] else panic("keys are numbers")
    row[spoiled] = match fault {
      :null => :null
      :constant => :int(0)
      :random => :int(rng.below(side))
      :next_key => :int((key + 1) % side)
      :next_row => before[(r + 1) % before.size]
    }

    if row[spoiled] != before[r] { count += 1 }
  }

  count
}

test "however a reference column is wrong, the right ones aren't blamed" {
  fault = each(Fault.all)
  (has_look_alikes, has_repeats) = each((false, false), (true, false), (false, true))
  var rng = random.new(each(0..3)), world = facts(edit rng, has_look_alikes, has_repeats)
  changed_count = spoil(edit rng, edit world, fault, each(1.0, 0.7, 0.3))

  // Look-alikes may all have each other's keys, and that's a match.
  :mismatched(partial) = world.outcome(100_000) else {
    expect has_look_alikes and fault is :next_key
    return
  }

  expect partial.miswired.all(each => each.place.column == "c{spoiled}")
  expect partial.rows[4].all(partner => partner is not none)

  // If most references to a row hold another's key, it's fewer mistakes to pair it with that one.
  if not has_look_alikes and partial.rows[0] == List.filled_by(side, row => some(row)) {
    expect difference_count(partial) <= changed_count
  }
}

test "nor are the right columns blamed for two that were left null" {
  var rng = random.new(1), world = facts(edit rng, false, false)
  for edit row in world.expected[4].rows { row.push(copy row[spoiled]) }
  for edit row in world.actual[4].rows {
    row[spoiled] = :null
    row.push(:null)
  }

  world.expected[4].columns.push("c5")
  world.actual[4].columns.push("c5")
  partial = world.partial(0)
  size = world.actual[4].rows.size
  expect blamed(partial) == "{size} miswired c3, {size} miswired c5"
}
