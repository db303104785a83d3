// A checkout in a shop that already has customers, products, an order and two carts.

import unknownkeys { Invalid, NoMatch, Value }
import /matching/samples { stored, wanted }
import ./support/cases { Case, keys }

const customers = "customers id name phone: 7 Ann p111, 8 Bob p222"

fn checkout() -> Case {
  case = Case(
    before: [
      customers,
      "products id sku stock: 1 tea 10, 2 jam 5",
      "orders id customer status: 40 7 paid",
      "lines order product qty: 40 1 2",
      "cart customer product: 7 1, 8 2",
    ],
    expected: [
      "customers id name:",
      "products id sku stock: @tea tea 8",
      "orders id customer status: @o @ann paid",
      "lines order product qty: @o @tea 2",
      "cart customer product:",
    ],
    actual: [
      customers,
      "products id sku stock: 1 tea 8, 2 jam 5",
      "orders id customer status: 40 7 paid, 41 7 paid",
      "lines order product qty: 40 1 2, 41 1 2",
      "cart customer product: 8 2",
    ],
  )

  case
    .picking("@ann customers: phone p111")
    .picking("@bob customers: phone p222")
    .picking("@tea products: sku tea")
    .picking("gone cart: customer @ann")
}

test "the checkout matches, whatever becomes of a column that isn't checked" {
  case = checkout().storing(each(customers, "customers id name phone: 7 Ann p111, 8 Bob p333"))
  bindings = keys([("ann", 7), ("bob", 8), ("tea", 1), ("o", 41)])
  :matched(found) = case.outcome() else panic("it should match")
  expect found.bindings == bindings and found.rows == [[], [0], [1], [1], []]
  expect case.matched_keys() == bindings
}

test "an order that was never stored is missing, though an old one looks just like it" {
  case = checkout()
    .storing("orders id customer status: 40 7 paid")
    .storing("lines order product qty: 40 1 2")
  expect case.report() == [
    `orders: expected row 0 is missing: [<o>, <ann>, "paid"]`,
    "lines: expected row 0 is missing: [<o>, <tea>, 2]",
  ]
}

test "stock that came off the wrong product is a wrong value and a changed cell" {
  expect checkout().storing("products id sku stock: 1 tea 10, 2 jam 3").report() == [
    "products <tea> (actual row 0): stock should be 8, but is 10",
    "products old row 1 (actual row 1): stock was 5, but is 3",
  ]
}

test "a reference to the wrong old row is miswired" {
  expect checkout().storing("orders id customer status: 40 7 paid, 41 8 paid").report()
    == ["orders <o> (actual row 1): customer should refer to <ann> = 7, but is <bob> = 8"]
  expect checkout().storing("lines order product qty: 40 1 2, 40 1 2").report()
    == ["lines row 0 (actual row 1): order should refer to <o> = 41, but is 40"]
}

test "emptying the wrong cart leaves an unexpected row and a lost one" {
  expect checkout().storing("cart customer product: 7 1").report()
    == ["cart: actual row 0 wasn't expected: [7, 1]", "cart: old row 1 is lost: [8, 2]"]
}

test "a deleted row is lost unless it should be gone, and its label stays bound" {
  deleted = checkout().storing("customers id name phone: 8 Bob p222")
  expect deleted.report() == [`customers: old row 0 is lost: [7, "Ann"]`]
  expect deleted.partial().bindings["ann"] == :int(7)
  expect deleted.matched_keys() fails NoMatch.mismatched(_)

  expect deleted.picking("gone customers: id @ann").outcome() is :matched(_)
  expect checkout().picking("gone customers: id @ann").report()
    == [`customers: actual row 0 wasn't expected: [7, "Ann"]`]
}

test "a pick is refused if it fits no row or several, or clashes with what's already said" {
  expect checkout().picking("@oil products: sku oil").outcome() fails Invalid {
    table_name: "products",
    fault: :bad_pick(4, :fits_no_row),
  }

  expect checkout().picking("@her customers: name Ann").outcome() fails Invalid {
    table_name: "customers",
    fault: :bad_pick(4, :key_has_label("ann")),
  }

  expect checkout().picking("gone products: sku tea").outcome() fails Invalid {
    table_name: "products",
    fault: :bad_pick(4, :expected_and_gone(:int(1))),
  }

  var case = checkout().picking("@last orders: status paid")
  case.snapshot.tables[2].rows.push([:int(39), :int(8), :text("paid")])
  expect case.outcome() fails Invalid {
    table_name: "orders",
    fault: :bad_pick(4, :fits_several(2)),
  }
}

test "100,000 untouched orders use no budget, and a changed cell is a mismatch with none" {
  set_time_limit(120s)
  var case = checkout()
  more = List.filled_by(100_000, n => [Value.int(1000 + n), :int(7), :text("paid")].list())
  case.snapshot.tables[2].rows.extend(more)
  case.actual[2].rows.extend(more)
  expect case.outcome(0) is :matched(found) and found.bindings["o"] == :int(41)

  case.expected[2].rows.extend(wanted("orders id customer status: @p @bob open, @q @bob open").rows)
  case.actual[2].rows.extend(stored("orders id customer status: 42 8 open, 43 8 open").rows)
  case.actual[1].rows[1][2] = :int(3)
  expect case.outcome(0) is :mismatched(_)

  partial = case.partial()
  expect "{partial}" == "products old row 1 (actual row 1): stock was 5, but is 3"
    and partial.is_best
}
