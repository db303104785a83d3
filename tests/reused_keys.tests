// An order's two lines are deleted and two new ones are stored, in a database that reuses keys.

import unknownkeys { Invalid }
import /matching/samples { stored }
import ./support/cases { Case, keys }

const old_lines = "1 39 oil 1, 2 40 tea 2, 3 40 jam 1"

fn rewrite(
  expected: Str = "@a 40 tea 3, @b 40 rye 1",
  actual: Str = "1 39 oil 1, 2 40 rye 1, 3 40 tea 3",
) -> Case {
  Case()
    .with_table("lines id order sku qty", old_lines, expected, actual)
    .picking("gone lines: order 40")
    .reusing(["lines"])
}

fn Case.with_note(take self, actual: Str) -> Case {
  @with_table("notes line text", "", "@a gift", actual)
}

test "new rows take the keys of gone ones, however often their table is named" {
  case = rewrite().reusing(List.filled(each(1, 2), "lines"))
  expect case.matched_keys() == keys([("a", 3), ("b", 2)])
  expect case.outcome(0) is :matched(found) and found.rows == [[2, 1]]
}

test "they don't unless their own table is named" {
  elsewhere = rewrite().with_table("carts id", "", "", "").reusing(["carts"])
  expect each(rewrite().reusing([]), elsewhere).report() == [
    `lines: expected row 0 is missing: [<a>, 40, "tea", 3]`,
    `lines: expected row 1 is missing: [<b>, 40, "rye", 1]`,
    `lines: actual row 1 wasn't expected: [2, 40, "rye", 1]`,
    `lines: actual row 2 wasn't expected: [3, 40, "tea", 3]`,
  ]
}

test "a new row may still get a fresh key" {
  expect rewrite(actual: "1 39 oil 1, 2 40 rye 1, 4 40 tea 3").matched_keys()
    == keys([("a", 4), ("b", 2)])
}

test "a row with a reused key can have a wrong value" {
  expect rewrite(actual: "1 39 oil 1, 2 40 rye 1, 3 40 tea 4").report()
    == ["lines <a> (actual row 2): qty should be 3, but is 4"]
}

test "rows that weren't deleted are unexpected" {
  case = rewrite(actual: "{old_lines}, 4 40 rye 1, 5 40 tea 3")
  expect case.report() == [
    `lines: actual row 1 wasn't expected: [2, 40, "tea", 2]`,
    `lines: actual row 2 wasn't expected: [3, 40, "jam", 1]`,
  ]
  expect case.partial().bindings == keys([("a", 5), ("b", 4)])
}

test "a row that should stay doesn't give up its key" {
  case = rewrite(actual: "1 40 rye 1, 2 40 tea 3")
  expect case.report() == [
    `lines: expected row 1 is missing: [<b>, 40, "rye", 1]`,
    "lines old row 0 (actual row 0): order was 39, but is 40",
    `lines old row 0 (actual row 0): sku was "oil", but is "rye"`,
  ]
  expect case.partial().bindings == keys([("a", 2)])
}

test "nor does it pass for a new row that's just like it" {
  expect rewrite("@a 39 oil 1", "1 39 oil 1").report()
    == [`lines: expected row 0 is missing: [<a>, 39, "oil", 1]`]
  expect rewrite("@a 39 oil 1", "2 39 oil 1").report()
    == [`lines: old row 0 is lost: [1, 39, "oil", 1]`]
}

test "a reference to a new row has to hold its reused key" {
  expect rewrite().with_note("3 gift").matched_keys() == keys([("a", 3), ("b", 2)])
  expect rewrite().with_note("2 gift").report()
    == ["notes row 0 (actual row 0): line should refer to <a> = 3, but is <b> = 2"]
}

test "an old reference to a reused key isn't noticed" {
  case = Case()
    .with_table("lines id sku", "2 jam", "@a tea", "2 tea")
    .with_table("notes line text", "2 gift", "", "2 gift")
    .picking("gone lines: sku jam")
    .reusing(["lines"])
  expect case.matched_keys() == keys([("a", 2)])
}

test "a new row may be just what the gone row held" {
  expect rewrite("@a 40 tea 3, @b 40 jam 1", "1 39 oil 1, 2 40 tea 3, 3 40 jam 1").matched_keys()
    == keys([("a", 2), ("b", 3)])
}

test "a gone row with a label keeps its key, so that two labels never share one" {
  case = rewrite().picking("@was lines: sku tea")
  expect case.report() == [
    `lines: expected row 1 is missing: [<b>, 40, "rye", 1]`,
    `lines: actual row 1 wasn't expected: [2, 40, "rye", 1] (its key is kept by <was>, which is gone)`,
  ]
  expect case.partial().bindings == keys([("was", 2), ("a", 3)])

  fresh = rewrite(actual: "1 39 oil 1, 4 40 rye 1, 3 40 tea 3").picking("@was lines: sku tea")
  expect fresh.matched_keys() == keys([("was", 2), ("a", 3), ("b", 4)])
}

// A draft order and its lines are replaced, and the new order takes the draft's key.
fn redrafted() -> Case {
  Case()
    .with_table("orders id status", "1 paid, 2 draft", "@new open", "1 paid, 2 open")
    .with_table("lines order sku", "1 oil, 2 jam", "@new tea", "1 oil, 2 tea")
    .reusing(["orders"])
}

test "a report says which label keeps a key, but only in a table that reuses keys" {
  is_named = each(true, false)
  ending = if is_named { " (its key is kept by <old>, which is gone)" } else { "" }
  case = redrafted()
    .picking("@old orders: status draft")
    .picking("gone lines: order @old")
    .picking("gone orders: status draft")
  expect case.reusing(if is_named { ["orders"] } else { [] }).report() == [
    "lines row 0 (actual row 1): order should refer to <new>, which is missing, but is <old> = 2",
    `orders: expected row 0 is missing: [<new>, "open"]`,
    `orders: actual row 1 wasn't expected: [2, "open"]` + ending,
  ]
}

test "it says so too of the gone row itself, if that was never deleted" {
  case = Case()
    .with_table("orders id status", "2 draft", "", "2 draft")
    .picking("@old orders: status draft")
    .picking("gone orders: status draft")
    .reusing(["orders"])
  expect case.partial().bindings == keys([("old", 2)])
  expect case.report() == [
    `orders: actual row 0 wasn't expected: [2, "draft"] (its key is kept by <old>, which is gone)`,
  ]
}

test "with no label, the key is given up" {
  case = redrafted().picking("gone lines: order 2").picking("gone orders: status draft")
  expect case.matched_keys() == keys([("new", 2)])
}

test "a label in another table doesn't hold on to the key" {
  case = rewrite().with_table("orders id", "2", "", "2").picking("@o orders: id 2")
  expect case.matched_keys() == keys([("o", 2), ("a", 3), ("b", 2)])
}

test "a label that's a key in two tables takes a gone key only if both are named" {
  case = rewrite().with_table("gifts id", "3", "@a", "3").picking("gone gifts: id 3")
  expect case.report()
    == ["gifts: expected row 0 is missing: [<a>]", "gifts: actual row 0 wasn't expected: [3]"]
  expect case.reusing(["gifts", "lines"]).matched_keys() == keys([("a", 3), ("b", 2)])
}

test "a name is refused if it isn't an expected table, even one that's stored" {
  var case = rewrite().reusing(["lines", "carts"])
  expect case.outcome() fails Invalid { table_name: "carts", fault: :reusing_but_not_expected }

  case.snapshot.tables.push(stored("carts id:"))
  case.actual.push(stored("carts id:"))
  expect case.refusal() == "carts: it's named as reusing keys, but isn't an expected table"
}

test "a name is refused if its table has no key" {
  case = rewrite().with_note("3 gift").reusing(["lines", "notes"])
  expect case.outcome() fails Invalid { table_name: "notes", fault: :reusing_but_no_key }
  expect case.refusal() == "notes: it's named as reusing keys, but has no key"
}

test "an expected row that spells out a gone row's key is still refused" {
  expect rewrite(expected: "@a 40 tea 3, 2 40 rye 1").refusal()
    == "lines: pick 0 makes the row with key 2 both expected and gone"
}

test "and so is one that takes that key from a pick" {
  case = rewrite(expected: "@a 40 tea 3, @o 40 rye 1").with_table("orders id", "2", "", "2")
  expect case.picking("@o orders: id 2").refusal()
    == "lines: pick 1 makes the row with key 2 both expected and gone"
}

test "names are refused after the tables and before the picks" {
  expect rewrite(actual: "1").reusing(["carts"]).outcome() fails Invalid {
    fault: :wrong_width(:actual, 0),
    ..,
  }

  expect rewrite(expected: "2 40 rye 1").reusing(["carts", "bins"]).outcome() fails Invalid {
    table_name: "carts",
    ..,
  }
}
