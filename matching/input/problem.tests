import ../tables { ActualTable, ExpectedTable }
import ./sorting { validate_and_sort }

fn sample() -> Problem {
  expected = [
    ExpectedTable {
      name: "users",
      key: "id",
      columns: ["id", "name", "boss"],
      rows: [
        [:label("bob"), :text("B"), :label("ann")],
        [:label("ann"), :text("A"), :label("ann")],
      ],
    },
    ExpectedTable { name: "profiles", key: "id", columns: ["id"], rows: [[:label("bob")]] },
  ]

  actual = [
    ActualTable {
      name: "users",
      columns: ["id", "name", "boss"],
      rows: [[:int(9), :text("A"), :int(9)], [:int(8), :text("B"), :null]],
    },
    ActualTable { name: "profiles", columns: ["id"], rows: [[:int(8)]] },
  ]

  Problem(validate_and_sort(expected, actual).tables)
}

test "a label becomes the first row that it names" {
  problem = sample()
  expect problem.expected[0].cells == [:own_key, :value(0), :key_of(0)]
  expect problem.expected[1].cells == [:own_key, :value(1), :key_of(0)]
  expect problem.expected[2].cells == [:key_of(1)]
}

test "rows look alike whatever their keys and references are" {
  problem = sample()
  expect problem.expected.map(row => row.look) == [0, 1, 2]
  expect problem.actual.map(row => row.look) == [1, 0, 2]
}

test "a column holds references if it has labels and isn't the key" {
  users = sample().tables[0]
  expect [0, 1, 2].filter(column => users.holds_references(column)) == [2]
}

test "a key is looked up in the table of the row that it should name" {
  problem = sample()
  expect problem.referent(0, problem.key(2)) == 0
  expect problem.referent(2, problem.key(2)) == 2
  expect problem.referent(2, problem.key(1)) is none
}
