// A column that refers to several tables whose keys overlap, beside one that says which of them.

import random { Rng }
import unknownkeys { Bindings, expect_match }
import ./support/plans { Entry, Plan, planned_world, rows_of }
import ./support/worlds { Both, World, label, plain }

// There are `count` posts and as many photos, and number i of each has the key i + 1.
fn liked(count: Size, has_titles: Bool, like_count: fn(Int) -> Size) -> World {
  var world = World {}, likes = List<List<Both>>(), types = List<List<Both>>()
  for at, kind in ["post", "photo"] {
    of_type = label(kind, at + 1)
    types.push([of_type, plain(:text(kind))])
    var rows = List<List<Both>>()
    for i in 0..count {
      target = label("{kind}{i}", i + 1)
      rows.push(if has_titles { [target, plain(:text("{kind}-{i}"))] } else { [target] })
      likes.grow_by(like_count(i), [of_type, target])
    }

    world.add_table(if has_titles { "{kind}s id title" } else { "{kind}s id" }, rows)
  }

  world.add_table("likes type target", likes)
  world.add_table("types id name", types)
  world
}

// Lists the four expected tables in the nth of their 24 orders.
fn keys_in_order(world: World, n: Int) -> Bindings {
  var left = copy world.expected
  ordered = [left.remove(n % 4), left.remove(n / 4 % 3), left.remove(n / 12), left.remove(0)]
  expect_match(ordered, world.actual)
}

test "likes of look-alike posts and photos match in every order of the tables" {
  keys = keys_in_order(liked(30, false, i => i % 3), each(0..24))
  expect keys["post"] == :int(1) and keys["photo"] == :int(2)
}

test "so do likes of 3,000 posts and 3,000 photos with titles of their own" {
  set_time_limit(120s)
  keys = keys_in_order(liked(3000, true, _ => 1), each(0..24))
  for i in 0..3000 {
    expect keys["post{i}"] == :int(i + 1) and keys["photo{i}"] == :int(i + 1)
  }
}

// Table 0 has a type for each of the next few tables. Each table after those refers to them by type
// and key, and may take its type from a row of the table before it, and not from table 0.
fn typed_world(edit rng: Rng) -> World {
  (kind_count, size, variety) = (rng.between(2, 3), rng.between(1, 40), rng.between(1, 40))
  var plans: List<Plan> = [rows_of(0, kind_count, row => [:number(row)])]
  for t in 1..=kind_count {
    plans.push(rows_of(t, size, row => [:number(row % variety)]))
  }

  var types = List.filled_by(kind_count, kind => Entry.key_of(0, kind))
  for _ in 0..rng.between(1, 3) {
    var plan: Plan = [], firsts = List<Entry>()
    for kind, of_type in types {
      firsts.push(:key_of(plans.size, plan.size))
      for row in 0..size {
        for _ in 0..if row == 0 { 3 } else { rng.below(3) } {
          plan.push([:key_of(plans.size, plan.size), of_type, :key_of(1 + kind, row)])
        }
      }
    }

    plans.push(plan)
    if rng.chance(0.5) { types = firsts }
  }

  planned_world(edit rng, plans)
}

test "correct tables with type columns match in any order, with little searching" (seed: u32) {
  var rng = random.new(seed), world = typed_world(edit rng)
  rng.shuffle(edit world.expected)
  expect world.outcome(100_000) is :matched(_)
}
