// Checks what a checkout stored, first as it should be and then with a line on the wrong order.

import unknownkeys { ActualTable, ExpectedTable, compare }

// The two orders look alike, so only their lines tell them apart.
const expected: List<ExpectedTable> = [
  ExpectedTable {
    name: "customers",
    key: "id",
    columns: ["id", "name"],
    rows: [[:label("ann"), :text("Ann")]],
  },
  ExpectedTable {
    name: "orders",
    key: "id",
    columns: ["id", "customer_id", "status"],
    rows: [
      [:label("breakfast"), :label("ann"), :text("paid")],
      [:label("repairs"), :label("ann"), :text("paid")],
    ],
  },
  ExpectedTable {
    name: "lines",
    columns: ["order_id", "item"],
    rows: [
      [:label("breakfast"), :text("tea")],
      [:label("breakfast"), :text("jam")],
      [:label("breakfast"), :text("bread")],
      [:label("repairs"), :text("glue")],
    ],
  },
]

// Stands in for reading the database after a checkout.
fn stored(jam_order: Int) -> List<ActualTable> {
  [
    ActualTable {
      name: "customers",
      columns: ["id", "name", "created_at"],
      rows: [[:int(17), :text("Ann"), :text("2027-01-08")]],
    },
    ActualTable {
      name: "orders",
      columns: ["id", "customer_id", "status"],
      rows: [[:int(501), :int(17), :text("paid")], [:int(502), :int(17), :text("paid")]],
    },
    ActualTable {
      name: "lines",
      columns: ["id", "order_id", "item"],
      rows: [
        [:int(1), :int(501), :text("glue")],
        [:int(2), :int(502), :text("tea")],
        [:int(3), :int(jam_order), :text("jam")],
        [:int(4), :int(502), :text("bread")],
      ],
    },
  ]
}

fn main() {
  for jam_order in [502, 501] {
    match compare(expected, stored(jam_order)) {
      :matched(found) => for label, key in found.bindings { Console.print("<{label}> = {key}") }
      :mismatched(partial) => Console.print("{partial}")
      :undecided => Console.print("undecided: try a larger budget")
    }
  }
}
