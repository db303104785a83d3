import random
import unknownkeys { PartialMatch, compare }
import ./model { Spot }
import ./worlds { World, damaged_world }

// The worlds name their tables t0, t1 and so on, and their columns likewise.
fn index_of(name: Str) -> Int { name[1..].to_int() else panic("a name ends in its index") }

fn shown_cells(partial: PartialMatch) -> List<Spot> {
  places = partial.miswired.map(each => each.place) + partial.wrong_values.map(each => each.place)
  places.map(place => (index_of(place.table_name), place.expected_row, index_of(place.column)))
}

fn expect_accurate(world: World, partial: PartialMatch) {
  expect shown_cells(partial).sorted()
    == model.wrong_cells(world.expected, world.actual, partial.rows)
  expect model.are_apart(world.expected, partial.bindings)
  expect shown_cells(partial).size + partial.missing_rows.size + partial.unexpected_rows.size > 0

  for t, partners in partial.rows {
    missing = partial.missing_rows.filter(row => index_of(row.table_name) == t)
    expect missing.map(row => row.expected_row)
      == List.filled_by(partners.size, r => r).filter(r => partners[r] is none)

    unexpected = partial.unexpected_rows.filter(row => index_of(row.table_name) == t)
    used = partners.filter_map(partner => partner) + unexpected.map(row => row.actual_row)
    expect used.sorted() == List.filled_by(world.actual[t].rows.size, r => r)
  }
}

test "the differences are exactly those of the pairing, whatever the budget" (
  seed: u32,
  budget: u8,
) {
  var rng = random.new(seed)
  for _ in 0..10 {
    world = damaged_world(edit rng, 8)
    if compare(world.expected, world.actual, Int(budget) * 10) is :mismatched(partial) {
      expect_accurate(world, partial)
    }
  }
}

test "no pairing is closer than the one that's shown" (seed: u32) {
  var rng = random.new(seed)
  for _ in 0..5 {
    world = damaged_world(edit rng, 3)
    :mismatched(partial) = compare(world.expected, world.actual) else continue
    expect partial.is_best
    expect model.closeness(world.expected, world.actual, partial.rows)
      == model.best_closeness(world.expected, world.actual)
  }
}
