// A column of references that's wrong in many rows, beside others that are right.

import unknownkeys { Value, compare }
import /matching/samples { stored, wanted }
import ./blame { blamed }
import ./worlds { World }

// Twenty of everything, and a sale for each product, store and day.
fn sales(stored_customer: Value) -> World {
  var world = World { expected: [], actual: [] }
  for kind in ["customer", "product", "store", "day"] {
    head = "{kind}s id name:"
    world.expected.push(wanted(head + List.filled_by(20, i => "@{kind}{i} {kind}-{i}").join(",")))
    world.actual.push(stored(head + List.filled_by(20, i => "{i + 1} {kind}-{i}").join(",")))
  }

  head = "sales customer product store day:"
  var expected = wanted(head), actual = stored(head)
  for n in 0..8000 {
    (p, s, d) = (n / 400, n / 20 % 20, n % 20)
    expected.rows.push([
      :label("customer{(p + s) % 20}"),
      :label("product{p}"),
      :label("store{s}"),
      :label("day{d}"),
    ])

    actual.rows.push([stored_customer, :int(p + 1), :int(s + 1), :int(d + 1)])
  }

  World { expected: world.expected + [expected], actual: world.actual + [actual] }
}

test "if every sale has no customer, or the first one, only the customers are blamed" {
  set_time_limit(120s)
  (customer, count) = each((Value.null, 8000), (Value.int(1), 7600))
  world = sales(customer)
  :mismatched(partial) = compare(world.expected, world.actual) else panic("it differs")
  expect blamed(partial) == "{count} miswired customer"
}
