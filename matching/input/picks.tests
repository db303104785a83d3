import ../samples { pick, stored, wanted }
import ../tables { Snapshot }

const before = [
  "users id name age seen seen: 1 Ann 30 0 0, 2 Bob 30 0 0, 3 Bob 40 0 0",
  "teams id lead: 1 2, 2 2",
  "notes user: 1, 1, 2",
  "logs n: 1",
]

fn resolved(picks: [Str], users: Str = "", teams: Str = "") -> Picked {
  expected = [wanted("users id name: {users}"), wanted("teams id: {teams}"), wanted("notes user:")]
  old_tables = before.map(stored)
  snapshot = Snapshot { tables: old_tables, picks: picks.map(pick) }
  sorted = sorting.validate_and_sort(expected, old_tables, snapshot)
  resolve(snapshot.picks, sorted.tables, sorted.old_tables)
}

fn refusal(picks: [Str], users: Str = "", teams: Str = "") -> Text {
  _ = resolved(picks, users, teams) catch invalid { return "{invalid}" }
  "accepted"
}

test "a pick fits the rows that have all its values, checked or not, and may use an earlier label" {
  picked = resolved([
    "@bob users: name Bob, age 30",
    "@ann users: id 1",
    "gone notes: user @ann",
    "gone teams: lead @bob",
  ])
  expect picked.keys == Map.of_pairs([("bob", Value.int(2)), ("ann", :int(1))])
  expect picked.gone == Set.of([(2, 0), (2, 1), (1, 0), (1, 1)])
}

test "a pick needs values, and has to name what's there" {
  expect refusal(["gone users:"]) == "users: pick 0 has no values"
  expect refusal(["gone logs: n 1"]) == "logs: pick 0 is for a table that isn't expected"
  expect refusal(["gone users: nick Ann"])
    == "users: pick 0 names nick, which isn't a column of the snapshot table"
  expect refusal(["gone users: seen 0"])
    == "users: pick 0 names seen, which the snapshot table has twice"
  expect refusal(["gone notes: user @ann", "@ann users: name Ann"], "@ann Ann")
    == "notes: pick 0 has <ann>, which no earlier pick gives"
  expect refusal(["gone users: id 2", each("gone users: name Ann, age 40", "@a users: id 1, id 3")])
    == "users: pick 1 fits no old row"
}

test "a label is for one row with a key, and is given once" {
  expect refusal(["@bob users: name Bob"])
    == "users: pick 0 gives a label to one row, but 2 rows fit"
  expect refusal(["@n notes: user 2"]) == "notes: pick 0 gives a label, but the table has no key"
  expect refusal(["@a users: id 1", "@a teams: id 1"])
    == "teams: pick 1 gives <a>, which an earlier pick gave"
}

test "picks can't give one table two labels with one key" {
  expect refusal(["@a users: id 1", "@b users: name Ann"])
    == "users: pick 1 gives another label the same key as <a>"

  picks = ["@a users: id 1", "@b teams: id 1"]
  expect refusal(picks, "@a Ann", "@b") == "accepted"
  expect refusal(picks, teams: "@a") == "teams: pick 1 gives another label the same key as <a>"
  expect refusal(picks, "@b Ann") == "users: pick 1 gives another label the same key as <a>"
}

test "nor two expected rows with one key" {
  expect refusal(["@a users: id 1"], "1 Ann") == "accepted"
  expect refusal(["@a users: id 1"], "1 Ann, @a Al")
    == "users: pick 0 gives two expected rows the key 1"
  expect refusal(["@a users: id 3"], teams: "3, @a")
    == "teams: pick 0 gives two expected rows the key 3"
}

test "an expected row can't have the key of a gone one, whichever pick comes first" {
  clash = "makes the row with key 1 both expected and gone"
  expect refusal(["gone users: age 30"], "1 Ann") == "users: pick 0 {clash}"
  expect refusal(["@a users: id 1", "gone users: age 30"], "@a Ann") == "users: pick 1 {clash}"
  expect refusal(["gone teams: id 1", "@a users: id 1"], teams: "@a") == "teams: pick 1 {clash}"
  expect refusal(["gone users: id 1", "@a users: id 1", "gone users: id @a"], teams: "@a")
    == "accepted"
}
