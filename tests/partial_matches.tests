import random
import unknownkeys { PartialMatch, compare }
import ./model { Spot }
import ./worlds { World, damaged_world }

fn shown_cells(world: World, partial: PartialMatch) -> List<Spot> {
  places = partial.miswired.map(each => each.place) + partial.wrong_values.map(each => each.place)
  places.map(place => {
    t = world.expected.find_where(each => each.name == place.table_name) else panic("no such table")
    c = world.expected[t].columns.find(place.column) else panic("no such column")
    (t, place.expected_row, c)
  })
}

fn expect_accurate(world: World, partial: PartialMatch) {
  stored = model.stored_rows(world)
  shown = shown_cells(world, partial)
  expect shown.sorted() == model.wrong_cells(world.expected, stored, partial.rows)
  expect model.are_apart(world.expected, partial.bindings)
  expect shown.size + partial.missing_rows.size + partial.unexpected_rows.size > 0

  for t, partners in partial.rows {
    missing = partial.missing_rows.filter(row => row.table_name == world.expected[t].name)
    expect missing.map(row => row.expected_row)
      == List.filled_by(partners.size, r => r).filter(r => partners[r] is none)

    unexpected = partial.unexpected_rows.filter(row => row.table_name == world.expected[t].name)
    used = partners.filter_map(partner => partner) + unexpected.map(row => row.actual_row)
    expect used.sorted() == List.filled_by(stored[t].size, r => r)
  }
}

test "the differences are exactly those of the pairing, whatever the budget" (
  seed: u32,
  budget: u8,
) {
  var rng = random.new(seed)
  for _ in 0..10 {
    world = damaged_world(edit rng, 8)
    if compare(world.expected, world.actual, Int(budget) * 10) is :mismatched(partial) {
      expect_accurate(world, partial)
    }
  }
}

test "no pairing is closer than the one that's shown" (seed: u32) {
  var rng = random.new(seed)
  for _ in 0..5 {
    world = damaged_world(edit rng, 3)
    :mismatched(partial) = compare(world.expected, world.actual) else continue
    stored = model.stored_rows(world)
    expect partial.is_best
    expect model.closeness(world.expected, stored, partial.rows)
      == model.best_closeness(world.expected, stored)
  }
}
