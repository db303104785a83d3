import ../samples { pick, stored, wanted }

fn confirms(picks: [Str], keys: [(Str, Int)]) -> Bool {
  snapshot = Snapshot {
    tables: [stored("users name id: Ann 1, Bob 2, Bob 3")],
    picks: picks.map(pick),
  }

  bindings = Map.of(keys, ((label, key)) => ("{label}", Value.int(key)))
  confirm_picks([wanted("users id: @new")], snapshot, bindings)
}

test "a pick's label needs the key of the one row that it fits" {
  expect confirms(["@a users: name Ann"], [("a", 1)])
  expect not confirms(["@a users: name Ann"], [("a", 2)])
  expect not confirms(["@a users: name Ann"], [])
  expect not confirms(["@a users: name Bob"], [("a", 2)])
  expect not confirms(["@a users: name Cy"], [("a", 1)])
}

test "no other label of its table may have that key" {
  expect confirms(["@a users: name Ann"], [("a", 1), ("new", 4), ("elsewhere", 1)])
  expect not confirms(["@a users: name Ann"], [("a", 1), ("new", 1)])
  expect not confirms(["@a users: name Ann", "@b users: id 1"], [("a", 1), ("b", 1)])
}
