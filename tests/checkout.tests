// A checkout in a shop that already has customers, products, an order and two carts.

import unknownkeys {
  ActualTable, Bindings, ExpectedTable, Invalid, NoMatch, Outcome, PartialMatch, Snapshot, Value,
  compare, default_budget, expect_match,
}
import /matching/samples { pick, stored, wanted }

const customers = "customers id name phone: 7 Ann p111, 8 Bob p222"

type Checkout { snapshot: Snapshot, expected: List<ExpectedTable>, actual: List<ActualTable> }

fn checkout() -> Checkout {
  Checkout {
    snapshot: Snapshot {
      tables: [
        stored(customers),
        stored("products id sku stock: 1 tea 10, 2 jam 5"),
        stored("orders id customer status: 40 7 paid"),
        stored("lines order product qty: 40 1 2"),
        stored("cart customer product: 7 1, 8 2"),
      ],
      picks: [
        pick("@ann customers: phone p111"),
        pick("@bob customers: phone p222"),
        pick("@tea products: sku tea"),
        pick("gone cart: customer @ann"),
      ],
    },
    expected: [
      wanted("customers id name:"),
      wanted("products id sku stock: @tea tea 8"),
      wanted("orders id customer status: @o @ann paid"),
      wanted("lines order product qty: @o @tea 2"),
      wanted("cart customer product:"),
    ],
    actual: [
      stored(customers),
      stored("products id sku stock: 1 tea 8, 2 jam 5"),
      stored("orders id customer status: 40 7 paid, 41 7 paid"),
      stored("lines order product qty: 40 1 2, 41 1 2"),
      stored("cart customer product: 8 2"),
    ],
  }
}

// Replaces the actual table of the same name.
fn Checkout.storing(take self, text: Str) -> Checkout {
  replacement = stored(text)
  Checkout {
    ..self,
    actual: @actual.map(each => if each.name == replacement.name { replacement } else { each }),
  }
}

fn Checkout.picking(take self, text: Str) -> Checkout {
  Checkout { ..self, snapshot: Snapshot { ..@snapshot, picks: @snapshot.picks + [pick(text)] } }
}

fn Checkout.outcome(self, budget: Size = default_budget) -> Outcome {
  compare(@expected, @actual, budget, @snapshot)
}

fn Checkout.partial(self) -> PartialMatch {
  :mismatched(partial) = @outcome() else panic("it should be a mismatch")
  partial
}

fn Checkout.report(self) -> List<Text> { "{@partial()}".lines().map(line => "{line}") }

test "the checkout matches, whatever becomes of a column that isn't checked" {
  case = checkout().storing(each(customers, "customers id name phone: 7 Ann p111, 8 Bob p333"))
  keys: Bindings =
    Map.of_pairs([("ann", Value.int(7)), ("bob", :int(8)), ("tea", :int(1)), ("o", :int(41))])
  :matched(found) = case.outcome() else panic("it should match")
  expect found.bindings == keys and found.rows == [[], [0], [1], [1], []]
  expect expect_match(case.expected, case.actual, snapshot: case.snapshot) == keys
}

test "an order that was never stored is missing, though an old one looks just like it" {
  case = checkout()
    .storing("orders id customer status: 40 7 paid")
    .storing("lines order product qty: 40 1 2")
  expect case.report() == [
    `orders: expected row 0 is missing: [<o>, <ann>, "paid"]`,
    "lines: expected row 0 is missing: [<o>, <tea>, 2]",
  ]
}

test "stock that came off the wrong product is a wrong value and a changed cell" {
  expect checkout().storing("products id sku stock: 1 tea 10, 2 jam 3").report() == [
    "products <tea> (actual row 0): stock should be 8, but is 10",
    "products old row 1 (actual row 1): stock was 5, but is 3",
  ]
}

test "a reference to the wrong old row is miswired" {
  expect checkout().storing("orders id customer status: 40 7 paid, 41 8 paid").report()
    == ["orders <o> (actual row 1): customer should refer to <ann> = 7, but is <bob> = 8"]
  expect checkout().storing("lines order product qty: 40 1 2, 40 1 2").report()
    == ["lines row 0 (actual row 1): order should refer to <o> = 41, but is 40"]
}

test "emptying the wrong cart leaves an unexpected row and a lost one" {
  expect checkout().storing("cart customer product: 7 1").report()
    == ["cart: actual row 0 wasn't expected: [7, 1]", "cart: old row 1 is lost: [8, 2]"]
}

test "a deleted row is lost unless it should be gone, and its label stays bound" {
  deleted = checkout().storing("customers id name phone: 8 Bob p222")
  expect deleted.report() == [`customers: old row 0 is lost: [7, "Ann"]`]
  expect deleted.partial().bindings["ann"] == :int(7)
  expect expect_match(
    deleted.expected,
    deleted.actual,
    snapshot: deleted.snapshot,
  ) fails NoMatch.mismatched(_)

  expect deleted.picking("gone customers: id @ann").outcome() is :matched(_)
  expect checkout().picking("gone customers: id @ann").report()
    == [`customers: actual row 0 wasn't expected: [7, "Ann"]`]
}

test "a pick is refused if it fits no row or several, or clashes with what's already said" {
  expect checkout().picking("@oil products: sku oil").outcome() fails Invalid {
    table_name: "products",
    fault: :bad_pick(4, :fits_no_row),
  }

  expect checkout().picking("@her customers: name Ann").outcome() fails Invalid {
    table_name: "customers",
    fault: :bad_pick(4, :key_has_label("ann")),
  }

  expect checkout().picking("gone products: sku tea").outcome() fails Invalid {
    table_name: "products",
    fault: :bad_pick(4, :expected_and_gone(:int(1))),
  }

  var case = checkout().picking("@last orders: status paid")
  case.snapshot.tables[2].rows.push([:int(39), :int(8), :text("paid")])
  expect case.outcome() fails Invalid {
    table_name: "orders",
    fault: :bad_pick(4, :fits_several(2)),
  }
}

test "100,000 untouched orders use no budget, and a changed cell is a mismatch with none" {
  set_time_limit(120s)
  var case = checkout()
  more = List.filled_by(100_000, n => [Value.int(1000 + n), :int(7), :text("paid")].list())
  case.snapshot.tables[2].rows.extend(more)
  case.actual[2].rows.extend(more)
  expect case.outcome(0) is :matched(found) and found.bindings["o"] == :int(41)

  case.expected[2].rows.extend(wanted("orders id customer status: @p @bob open, @q @bob open").rows)
  case.actual[2].rows.extend(stored("orders id customer status: 42 8 open, 43 8 open").rows)
  case.actual[1].rows[1][2] = :int(3)
  expect case.outcome(0) is :mismatched(_)

  partial = case.partial()
  expect "{partial}" == "products old row 1 (actual row 1): stock was 5, but is 3"
    and partial.is_best
}
