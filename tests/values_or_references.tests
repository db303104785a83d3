// Faults that could be read as wrong values or as miswired references.

import unknownkeys { compare, default_budget }
import /matching/samples { stored, wanted }
import ./support/outcomes { blamed, mismatch }

fn best(expected: [Str], actual: [Str], budget: Size = default_budget) -> Text {
  partial = mismatch(compare(expected.map(wanted), actual.map(stored), budget))
  expect partial.is_best
  blamed(partial)
}

const ann_and_bob = "customers id name: @ann Ann, @bob Bob"
const stored_ann_and_bob = "customers id name: 1 Ann, 2 Bob"
const six_lines = "lines order sku: @a p, @a q, @a r, @b s, @b t, @b u"
const stored_six_lines = "lines order sku: 7 p, 7 q, 7 r, 8 s, 8 t, 8 u"

test "swapped statuses of two customers' orders are wrong values" {
  expect best(
    [ann_and_bob, "orders id customer status: @a @ann paid, @b @bob open", six_lines],
    [stored_ann_and_bob, "orders id customer status: 7 1 open, 8 2 paid", stored_six_lines],
  ) == "2 wrong status"
}

test "swapped statuses of one customer's orders tie with swapped lines, which are shown" {
  expect best(
    [ann_and_bob, "orders id customer status: @a @ann paid, @b @ann open", six_lines],
    [stored_ann_and_bob, "orders id customer status: 7 1 open, 8 1 paid", stored_six_lines],
  ) == "6 miswired order"
}

test "swapped quantities of lines with two references each are wrong values" {
  expect best(
    [
      "orders id number: @a 1, @b 2",
      "products id sku: @tea tea, @jam jam",
      "lines order product qty: @a @tea 1, @b @jam 2",
    ],
    [
      "orders id number: 7 1, 8 2",
      "products id sku: 3 tea, 4 jam",
      "lines order product qty: 7 3 2, 8 4 1",
    ],
  ) == "2 wrong qty"
}

const three_orders = "orders customer total: @ann 1, @ann 2, @ann 3"

test "orders that are all under another customer are miswired" {
  expect best(
    [ann_and_bob, three_orders],
    [stored_ann_and_bob, "orders customer total: 2 1, 2 2, 2 3"],
  ) == "3 miswired customer"
}

test "orders that are each under the next customer are miswired, and no name is wrong" {
  expect best(
    [
      "customers id name: @ann Ann, @bob Bob, @cy Cy",
      "orders customer total: @ann 1, @ann 2, @bob 3, @bob 4, @cy 5, @cy 6",
    ],
    [
      "customers id name: 1 Ann, 2 Bob, 3 Cy",
      "orders customer total: 2 1, 2 2, 3 3, 3 4, 1 5, 1 6",
    ],
  ) == "6 miswired customer"
}

test "rows with nothing in common are only parted once the pairing is chosen" {
  // That's two mistakes. With the third order missing it would be four, like two wrong names.
  expect best(
    [ann_and_bob, three_orders],
    [stored_ann_and_bob, "orders customer total: 2 1, 2 2, 2 9"],
  ) == "2 miswired customer, 1 missing orders, 1 unexpected orders"
}

test "a row may be missing though another has exactly its values" {
  expect best(
    [ann_and_bob, "orders customer: @bob", "notes customer: @bob"],
    ["customers id name: 1 Ann", "orders customer: 1", "notes customer: 1"],
  ) == "1 wrong name, 1 missing customers"
}

test "a lone fault among distinct rows needs hardly any budget to be the best" {
  (orders, shown) = each(
    ("5 1 1, 6 1 9", "1 wrong total"),
    ("5 1 1, 6 2 2", "1 miswired customer"),
    ("5 1 1", "1 missing orders"),
    ("6 1 2", "1 missing orders"),
    ("5 1 1, 6 1 2, 7 1 3", "1 unexpected orders"),
  )

  expected = [ann_and_bob, "orders id customer total: @a @ann 1, 6 @ann 2"]
  actual = "orders id customer total: {orders}"
  expect best(expected, [stored_ann_and_bob, actual], 5) == shown
}

test "eight mistakes in eleven rows are settled with a tenth of the default budget" {
  expected = [
    "t id x y: @a @c -, @b - @p, @c - @r, @d @b 0",
    "u id x y: 0 1 @r, @j @p @k, 2 - @d, @k @p @a",
    "v id x y: @p - 1, @q 0 @r, @r @p 1",
  ]

  actual = [
    "t id x y: 0 2 -, 1 3 0, 2 - 2, 3 1 0, 4 - 2",
    "u id x y: 0 1 3, 1 0 2, 2 - 0, 3 0 3",
    "v id x y: 0 - 1, 1 0 1, 2 2 2",
  ]

  _ = best(expected, actual, default_budget / 10)
}

test "a table that nothing is linked to gets the report that it would by itself" {
  var expected: List<Str> = [
    ann_and_bob,
    "orders id customer status: @a @ann paid, @b @bob open",
    "lines order sku: @a tea, @b jam",
  ]

  expected.insert(each(0, 3), "stock sku qty: tea 3, tea 2")
  actual = [
    stored_ann_and_bob,
    "orders id customer status: 7 1 open, 8 2 paid",
    "lines order sku: 7 tea, 8 jam",
    "stock sku qty: jam 3, tea 1",
  ]

  partial = mismatch(compare(expected.map(wanted), actual.map(stored)))
  expect partial.is_best
  expect "{partial}".lines().sorted() == [
    `orders <a> (actual row 0): status should be "paid", but is "open"`,
    `orders <b> (actual row 1): status should be "open", but is "paid"`,
    `stock row 0 (actual row 0): sku should be "tea", but is "jam"`,
    `stock row 1 (actual row 1): qty should be 2, but is 1`,
  ]
}
