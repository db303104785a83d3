# unknownkeys

A Stet package that checks stored tables against expected ones when you can't know the keys that the
code generated. You write the expected rows with labels in place of keys. It finds the key that each
label stands for, or shows you which references are miswired.

Add it with `stet add DIR local/unknownkeys`, where DIR is this folder. Then, in a test:

```stet
import local/unknownkeys { ActualTable, ExpectedTable, expect_match }

test "an order belongs to its customer" {
  expected = [
    ExpectedTable {
      name: "customers",
      key: "id",
      columns: ["id", "name"],
      rows: [[:label("ann"), :text("Ann")], [:label("bob"), :text("Bob")]],
    },
    ExpectedTable { name: "orders", columns: ["customer_id"], rows: [[:label("bob")]] },
  ]

  // Read these from your database.
  actual = [
    ActualTable {
      name: "customers",
      columns: ["id", "name"],
      rows: [[:int(8), :text("Bob")], [:int(9), :text("Ann")]],
    },
    ActualTable { name: "orders", columns: ["id", "customer_id"], rows: [[:int(1), :int(8)]] },
  ]

  keys = expect_match(expected, actual)
  expect keys["bob"] == :int(8)
}
```

If the order had been stored with Ann's key, the test would fail with this text. (`stet test` prints
it in quotes, with `\n` between differences. Catch the failure and print it to get a line for each.)

    orders row 0 (actual row 0): customer_id should refer to <bob> = 8, but is <ann> = 9

demo/main.stet is a whole program, with two orders that only their lines tell apart.

## Writing the tables
- A cell is `:null`, `:bool`, `:int`, `:text` or `:bytes`, and an expected one may also be a `:label`.
  Values have to be equal exactly, so `:int(7)` isn't `:text("7")`. Pass dates, decimals and floats as
  text, in one spelling.
- A label in a table's `key` column names that row. Anywhere else it refers to the row of that name,
  in whichever table. Labels are shared by all tables, so one that's the key of two rows, such as a
  user and a profile, says that they have the same key.
- Leave out `key` if nothing refers to the table. If you do know a key, write its value.
- Tables and columns that you don't mention are ignored. Rows aren't: every actual row of a table
  that you mention has to be expected, so filter out the ones that were there before.

## Calls
`expect_match(expected, actual)` returns the key of each label, and fails with `NoMatch` for a
mismatch or an undecided search. `compare(expected, actual)` returns one of these:

| Outcome | What it holds |
|-|-|
| `:matched(found)` | `bindings`, and in `rows` the index of each expected row's actual row |
| `:mismatched(partial)` | The best partial match: `bindings`, `rows`, `miswired`, `wrong_values`, `missing_rows` and `unexpected_rows`. `"{partial}"` has a line for each difference |
| `:undecided` | Nothing. The budget ran out, so the tables may or may not match |

Both fail with `Invalid` if the tables can't be compared: a table or column that's missing or
repeated, a row of the wrong width, a null or repeated key, or a label that names no row.

## The best partial match
Any two rows of a table may be paired, and the best pairing is the one with the fewest mistakes:
- Each wrong value is one mistake, and so is each miswired reference.
- But if all the cells of one table's column that should refer to a certain label hold the same
  wrong value, together they're one mistake. If any of them is right, holds something else or is in a
  missing row, each wrong one counts by itself.
- A missing row is one mistake for each of its cells but its own label. An unexpected row adds none.
- A tie goes to the most rows paired with rows of the same values, and then to the most right cells.

Mistakes only choose the pairing. Every wrong cell is then listed by itself, and two rows with nothing
in common are shown as a missing row and an unexpected one.

The tables alone can't always tell swapped values from swapped references. Say that Ann has a paid
order and an open one, with three lines each, and the two statuses are stored swapped. That's just
what would be stored if the orders had each other's lines. Either reading is two mistakes, so the tie
shows six miswired references in the lines, and no wrong status. If one of the orders were Bob's,
you'd be shown the two statuses.

## The budget
Both calls take an optional `budget`, which limits the backtracking among look-alikes. It counts
visits to a row, a reference or a cell, and the default is 20 million. Narrowing by values and
references is free, and decides most tables by itself. If you get `:undecided`, raise the budget or
check a column that tells the rows apart. A larger budget seldom helps in these two cases:
- One column refers to several tables whose keys overlap, and no other column says which.
- A many-to-many table should join every pair of look-alikes, and has two references swapped.

Once a match is ruled out, what's left of the budget goes to finding the best partial match. If it
isn't enough, `is_best` is false. The mismatch is still certain, but it may be shown with more
mistakes than it needs. That's usual with several faults among hundreds of rows, even distinct ones,
though the report is often the best anyway. Past a few dozen look-alikes, no budget is likely to
improve it, and it's better to check a column that tells them apart. Where a fault touches most of
the rows around look-alikes, right references may still be blamed, more so past 20,000 rows.

In an optimized build, 100,000 rows took under a second to match, up to 3 seconds to report one
miswired reference, and up to 15 seconds when every row was wrong.

## What's proved, and what's only tested
The proofs are about calls that return. None says that a call ends, or that it can't panic.

**Proved** (unknownkeys.stet and proved.stet):
- Reordering the rows of any tables, on either side, changes neither the verdict nor a match's
  bindings, and never gets the tables refused.
- The outcome is `:undecided` exactly when the budget runs out before the search for a match has
  made all its guesses. Any other verdict is the one that it reaches with no limit, and every larger
  budget gives that verdict too. How the steps are counted is only tested.
- Tables are refused exactly when they have one of the faults under Calls. Which fault is named is
  only tested.
- `expect_match` succeeds exactly when `compare` finds a match, and returns that match's bindings.
  It never reports a mismatch as undecided, or the reverse.

**Checked on every call,** by checks that are proved to imply these rules. If the search ever broke
one, the call would panic rather than return.
- In a match, the expected rows with the bindings filled in are the actual rows, one for one, and a
  label means the same key everywhere.
- In a match or a partial match, two labels in one table's key column are never bound to the same
  key.
- A mismatch shows at least one difference.
- In a partial match, each binding is the key of the actual row that `rows` pairs with the first row
  that the label names. A label is bound if all the rows that it names are paired, and with the same
  key. Whether it's bound when they disagree is only tested.

**Only tested.** The random tables have number, text, byte and mixed keys in any column, extra
tables and columns, and different orders on the two sides.
- A mismatch is reported only when no binding would work. The proofs say that the search gives one
  answer, and not that it misses no match. This is compared with trying every binding on small random
  tables, and tried on rings and timetables that need deep backtracking.
- A partial match pairs no row twice, and lists exactly its own differences. Every field of each is
  compared with a plain model, and the text has a line for each.
- When `is_best` is true, no pairing has fewer mistakes than the one that was chosen, or as few and
  wins the tie. This is compared with trying every pairing.
- When it's false, the report is usually still short. One fault among 200 look-alikes in a join, a
  tree, a chain or a ring averages fewer than five differences, though one report can have more.
  Two swapped statuses among 1,000 orders, and 3,000 quantities that are each one too high, are shown
  as just those wrong values.
- Row order doesn't change a partial match, apart from the positions of its rows.
- The default budget decides ordinary tables, including some of 100,000 rows, and tables that share
  keys, in any order.
- A wide table's report takes about as long as a narrow one's with as many cells.
- The wording of differences and refusals.
