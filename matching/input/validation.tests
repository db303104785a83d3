fn users(take rows: List<List<Cell>>) -> ExpectedTable {
  ExpectedTable { name: "users", key: "id", columns: ["id", "boss"], rows }
}

fn stored(take rows: List<List<Value>>) -> ActualTable {
  ActualTable { name: "users", columns: ["id", "boss"], rows }
}

fn refusal(expected: [ExpectedTable], actual: [ActualTable]) -> Text {
  _ = validate(expected, actual) catch invalid { return "{invalid}" }
  "accepted"
}

test "actual rows are cut down to the expected columns" {
  wide = ActualTable {
    name: "users",
    columns: ["boss", "seen", "seen", "id"],
    rows: [[:null, :int(5), :int(6), :int(1)]],
  }

  unchecked = ActualTable { name: "logs", columns: [], rows: [[:null]] }
  rows = validate([users([])], [unchecked, wide, unchecked])
  expect rows == [[[:int(1), :null]]]
}

test "each table has to be there once" {
  expect refusal([users([])], []) == "users: there's no actual table of this name"
  expect refusal([users([]), users([])], [stored([])])
    == "users: two expected tables have this name"
  expect refusal([users([])], [stored([]), stored([])]) == "users: two actual tables have this name"
}

test "each column has to be there once" {
  expect refusal([ExpectedTable { ..users([]), key: "uid" }], [stored([])])
    == "users: the expected table has no column uid"
  expect refusal([ExpectedTable { ..users([]), columns: ["id", "id"] }], [stored([])])
    == "users: the expected table has two columns named id"
  expect refusal([users([])], [ActualTable { ..stored([]), columns: ["id"] }])
    == "users: the actual table has no column boss"
  expect refusal([users([])], [ActualTable { ..stored([]), columns: ["id", "boss", "boss"] }])
    == "users: the actual table has two columns named boss"
}

test "a row needs a cell for each column" {
  expect refusal([users([[]])], [stored([])])
    == "users: expected row 0 doesn't have one cell for each column"
  expect refusal([users([])], [stored([[:int(1), :null], [:int(2), :null, :null]])])
    == "users: actual row 1 doesn't have one cell for each column"
}

test "a key identifies one row" {
  expect refusal([users([[:null, :null]])], [stored([])]) == "users: expected row 0 has a null key"
  expect refusal([users([])], [stored([[:null, :null]])]) == "users: actual row 0 has a null key"
  expect refusal([users([[:label("ann"), :null], [:label("ann"), :null]])], [stored([])])
    == "users: expected row 1 has the same key as an earlier row"
  expect refusal([users([])], [stored([[:int(1), :null], [:int(1), :int(1)]])])
    == "users: actual row 1 has the same key as an earlier row"
}

test "a misspelled label is refused, and one that's defined further down isn't" {
  expect refusal([users([[:label("ann"), :label("bbo")], [:label("bob"), :null]])], [stored([])])
    == "users: <bbo> isn't in the key column of any expected table"
  expect refusal([users([[:label("ann"), :label("bob")], [:label("bob"), :null]])], [stored([])])
    == "accepted"
}

fn snapshot_refusal(old_tables: [ActualTable]) -> Text {
  validate_snapshot([users([])], old_tables) catch invalid { return "{invalid}" }
  "accepted"
}

test "a snapshot is refused for the same faults as the actual tables, as a side of its own" {
  expect snapshot_refusal([stored([[:int(1), :null]])]) == "accepted"
  expect snapshot_refusal([]) == "users: there's no snapshot table of this name"
  expect snapshot_refusal([stored([]), stored([])]) == "users: two snapshot tables have this name"
  expect snapshot_refusal([ActualTable { ..stored([]), columns: ["id"] }])
    == "users: the snapshot table has no column boss"
  expect snapshot_refusal([ActualTable { ..stored([]), columns: ["id", "boss", "boss"] }])
    == "users: the snapshot table has two columns named boss"
  expect snapshot_refusal([stored([[:int(1)]])])
    == "users: snapshot row 0 doesn't have one cell for each column"
  expect snapshot_refusal([stored([[:null, :null]])]) == "users: snapshot row 0 has a null key"
  expect snapshot_refusal([stored([[:int(1), :null], [:int(1), :int(1)]])])
    == "users: snapshot row 1 has the same key as an earlier row"
}
