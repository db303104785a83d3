# unknownkeys

This Stet package checks stored tables against expected ones when you can't know the keys that the
code generated. You write the expected rows with labels in place of keys. It finds the key that each
label stands for, or shows you which references are miswired.

You can rely on a match, since it's checked on every call by code that's proved. That a mismatch and
its report are right is mostly only tested. The last section has the details.

## Your first test
In your own project, run `stet add DIR local/unknownkeys`, where DIR is this folder. Then save this
as src/orders.tests, and run `stet test`:

```stet
import local/unknownkeys { ActualTable, ExpectedTable, expect_match }

test "an order belongs to its customer" {
  expected = [
    ExpectedTable {
      name: "customers",
      key: "id",
      columns: ["id", "name"],
      rows: [[:label("ann"), :text("Ann")], [:label("bob"), :text("Bob")]],
    },
    ExpectedTable { name: "orders", columns: ["customer_id"], rows: [[:label("bob")]] },
  ]

  // Read these from your database.
  actual = [
    ActualTable {
      name: "customers",
      columns: ["id", "name"],
      rows: [[:int(8), :text("Bob")], [:int(9), :text("Ann")]],
    },
    ActualTable { name: "orders", columns: ["id", "customer_id"], rows: [[:int(1), :int(8)]] },
  ]

  keys = expect_match(expected, actual)
  expect keys["bob"] == :int(8)
}
```

To see a whole program, run `stet run demo/main.stet` in this folder. It checks two orders that only
their lines tell apart, first as they should be and then with a line on the wrong order.

## Writing the tables
- A cell is `:null`, `:bool`, `:int`, `:text` or `:bytes`, and an expected one may also be a
  `:label`. Values have to be equal exactly, so `:int(7)` isn't `:text("7")`. Pass dates, decimals
  and floats as text, in one spelling.
- A label in a table's `key` column names that row. Anywhere else it refers to the row of that name,
  in whichever table. If one label is the key of two rows, such as a user and a profile, they have
  to have the same key.
- Leave out `key` if nothing refers to the table. If you do know a key, write its value.
- Tables and columns that you don't mention are ignored. Rows aren't: every actual row of a table
  that you mention has to be expected, unless a snapshot has it.

## Reading the answer
`expect_match` returns the key of each label, and fails with `NoMatch` for a mismatch or an
undecided search. If the order above had been stored with Ann's key, the test would fail with this
report:

    orders row 0 (actual row 0): customer_id should refer to <bob> = 8, but is <ann> = 9

A report has a line for each difference, which `stet test` prints in one quoted text with `\n`
between them. Catch the failure and print it to see them as lines. Rows and picks are counted from
0, among all those that you gave and in your order.

`compare` takes the same arguments, and returns one of these:

| Outcome | What it holds |
|-|-|
| `:matched(found)` | It has the `bindings`, and in `rows` the index of each expected row's actual row. |
| `:mismatched(partial)` | It has the best partial match, in `bindings`, `rows`, `miswired`, `wrong_values`, `missing_rows`, `unexpected_rows`, `changed_cells`, `lost_rows` and `is_best`. `"{partial}"` is the report. |
| `:undecided` | The budget ran out, so the tables may or may not match. |

Rows with the same values are called look-alikes, and it can take a search to tell them apart. Both
calls take an optional `budget` for that. If you get `:undecided`, raise it or check a column that
tells the rows apart.

Once a match is ruled out, what's left of the budget goes to finding the best partial match. If it
isn't enough, `is_best` is false. The mismatch is still certain, but it may be shown with more
mistakes than it needs, and the report ends with an extra line:

    There's no match, but a larger budget may find a closer one.

## A database that wasn't empty
Give a snapshot from before the code ran, and write only what should have changed. The snapshot's
rows are the old rows. A *pick* gives one of them a label, or says that some should be gone.

```stet
import local/unknownkeys { ActualTable, ExpectedTable, Pick, Snapshot, expect_match }

test "a checkout empties Ann's cart, stores her order and gives her points" {
  // Read these from your database before the code runs.
  before = [
    ActualTable {
      name: "customers",
      columns: ["id", "name", "points"],
      rows: [[:int(7), :text("Ann"), :int(0)], [:int(8), :text("Bob"), :int(3)]],
    },
    ActualTable { name: "cart", columns: ["customer"], rows: [[:int(7)], [:int(8)]] },
    ActualTable { name: "orders", columns: ["id", "customer"], rows: [] },
  ]

  // Read these afterward.
  actual = [
    ActualTable {
      name: "customers",
      columns: ["id", "name", "points"],
      rows: [[:int(7), :text("Ann"), :int(5)], [:int(8), :text("Bob"), :int(3)]],
    },
    ActualTable { name: "cart", columns: ["customer"], rows: [[:int(8)]] },
    ActualTable { name: "orders", columns: ["id", "customer"], rows: [[:int(41), :int(7)]] },
  ]

  snapshot = Snapshot {
    tables: before,
    picks: [
      Pick { table_name: "customers", values: [("name", :text("Ann"))], kind: :label("ann") },
      Pick { table_name: "cart", values: [("customer", :label("ann"))], kind: :gone },
    ],
  }

  // Bob and his cart aren't mentioned, so they have to stay as they were.
  expected = [
    ExpectedTable {
      name: "customers",
      key: "id",
      columns: ["id", "points"],
      rows: [[:label("ann"), :int(5)]],
    },
    ExpectedTable { name: "cart", columns: ["customer"], rows: [] },
    ExpectedTable {
      name: "orders",
      key: "id",
      columns: ["id", "customer"],
      rows: [[:label("order"), :label("ann")]],
    },
  ]

  keys = expect_match(expected, actual, snapshot: snapshot)
  expect keys["order"] == :int(41)
}
```

An old row that doesn't stay is shown after the other differences, as changed cells or a lost row:

    customers old row 1 (actual row 1): points was 3, but is 0
    cart: old row 1 is lost: [8]

If your database hands out a deleted row's key again, name the table in the snapshot, as in
`reusing_keys: ["orders"]`.

## Limits
**Some wrong code can match,** because only the tables are seen.
- In a table with no key, or one that reuses keys, a gone row that was stored again can't be told
  from one that was never deleted. So if you expect a row to be deleted and an equal one to be
  stored, code that does nothing matches too.
- In a table with no key, deleting the wrong row matches if the two agree in the checked columns.
- An old reference to a reused key isn't noticed. If an old note on a gone line stays, and a new
  line takes that key, the tables match.

**Some tables are undecided,** even small ones. A larger budget seldom helps in the first two cases.
- One column refers to several tables whose keys overlap, and no other column says which. Likes of
  just 12 posts and 12 photos can be undecided. A reference to a table of types does say which, if
  the types can be told apart, as by their names.
- A many-to-many table should join every pair of look-alikes, and has two references swapped. A join
  of 8 by 8 is enough.
- A column that mixes labels with spelled-out values that equal their keys can be undecided at the
  default budget.

**Some reports blame the wrong cells,** though the mismatch is real.
- Swapped values can look just like swapped references. If two orders' statuses are swapped, and no
  other checked column tells the two apart, that's what would be stored if they had each other's
  lines. So you're shown miswired lines and no wrong status, even among 1,000 orders.
- Where the tables could as well be read as another column being wrong, either may be shown. If a
  column of references follows from the other columns, its faults may be blamed on one of them, even
  at the cost of more mistakes.
- With several faults among hundreds of rows, even distinct ones, `is_best` is usually false, though
  the report is often the best anyway. Past a few dozen look-alikes, no budget is likely to improve
  it, so check a column that tells them apart.
- Short reports are promised only for the shapes and faults that the last section lists as tested.
  Others may get long ones that blame right references. Examples are a lost row or two faults in a
  join where every student takes three courses, and faults that are scattered over many columns of
  references.

**Large tables take time.** These times are for 100,000 rows, in an optimized build:

| Rows | To match | To report |
|-|-|-|
| Narrow ones | Under a second | Up to 3 seconds for one miswired reference, and up to 15 if every row is wrong |
| With 20 references each | About 3 seconds | 5 to 8 seconds for one wrong cell or column, and about a minute if every column has wrong references |
| Untouched old ones | About half a second | |

## The fine print

### Picks and old rows
A pick fits the old rows of an expected table that have all its values, in any columns, checked or
not.
- `:label` names the one row that it fits. The label works wherever labels do, and as a value in
  later picks. It's bound in every match and partial match, and a reference that holds its key is
  right, even if the row is no longer stored.
- `:gone` says that every row that it fits should be gone.

In a table with a key, a key means the same row before and after, unless the table reuses keys.
- An expected row with an old key, picked or spelled out, says what that row should hold now. It's
  paired with the actual row of that key, however they differ, or else is missing.
- Every other expected row is new, and is never paired with an actual row that has an old key.
- A row that should be gone, and isn't, is an unexpected row.
- Every other old row has to stay as it was in the checked columns.

In a table with no key, each old row that should stay accounts for one actual row that's equal in
the checked columns. The remaining actual rows are compared with the expected ones.

A changed cell or a lost row is a mismatch, whatever the budget. If the rest matches within the
budget, nothing else is shown.

### Tables that reuse keys
By default no table is named in `reusing_keys`, and naming one twice is harmless. In a named table:
- A new expected row may be paired with an actual row that has a gone row's key, and references to
  the new row should then hold that key. If such an actual row isn't paired, it's unexpected.
- Only gone rows give up their keys. Every other old row is checked as above.
- A gone row that a pick gave a label keeps its key, since two labels of a table never share one. An
  actual row with that key is unexpected, even if it's just the gone row, never deleted. Its
  `key_kept_by` has the label, and its line ends `(its key is kept by <old>, which is gone)`. So
  pick the row by its values, and give it no label.
- An expected row that spells out a gone row's key, or takes it from a pick, is still refused.

### Refusals
Both calls fail with `Invalid` if the tables can't be compared: a table or column that's missing or
repeated, a row of the wrong width, a null or repeated key, or a label that names no row. The
snapshot's tables are held to the same rules as the actual ones. A name in `reusing_keys` is a fault
if it isn't an expected table (`:reusing_but_not_expected`), or if that table has no key
(`:reusing_but_no_key`).

They also fail with `Invalid` for a bad pick, and its `:bad_pick` says which one and why:
- It has no values, has an unknown table, column or label, or fits no row.
- It gives a label, but fits several rows, or its table has no key, or an earlier pick gave that
  label.
- It gives a table two labels or two expected rows with one key, or an expected row the key of a
  gone one.

### The best partial match
Any two rows of a table may be paired, unless a snapshot rules that out as above. The best pairing
is the one with the fewest mistakes:
- Each wrong value is one mistake, and so is each miswired reference.
- But if all the cells of one table's column that should refer to a certain label hold the same
  wrong value, together they're one mistake. If any of them is right, holds something else or is in
  a missing row, each wrong one counts by itself.
- A missing row is one mistake for each of its cells but its own label. An unexpected row adds none.
- A tie goes to the most rows paired with rows of the same values, and then to the most right cells.

Mistakes only choose the pairing. Every wrong cell is then listed by itself, and two rows with
nothing in common are shown as a missing row and an unexpected one. "Best" is about the pairing that
was chosen, before those rows are parted.

For example, say that Ann has a paid order and an open one, with three lines each, and the statuses
are stored swapped. Two wrong statuses and two orders' miswired lines are each two mistakes, so the
tie shows the six lines. If one of the orders were Bob's, you'd be shown the two statuses.

### The budget
The budget counts visits to a row, a reference or a cell, and the default is 20 million. Narrowing
by values and references is free, and decides most tables by itself. Untouched old rows use no
budget.

## What's proved, and what's only tested
The proofs are about calls that return: none says that a call ends, or that it can't panic. To run
them and the tests, use `stet prove` and `stet test --scripts`. matching/README.md is a map of the
code.

**These are proved,** in unknownkeys.stet and proved.stet:
- Reordering the rows of any tables, on either side or in the snapshot, changes neither the verdict
  nor a match's bindings, and never gets the tables or a pick refused.
- It's a mismatch, whatever the budget, once an old row is found to be changed or lost, or a gone
  row's key is found where it can't be reused. Finding those is only tested.
- Otherwise the outcome is `:undecided` exactly when the budget runs out before the search for a
  match has made all its guesses. Any other verdict is the one that it reaches with no limit. How
  the steps are counted is only tested.
- Once there's a verdict, every larger budget gives it too.
- Tables, the snapshot's included, and names in `reusing_keys` are refused if they have one of the
  faults under "Refusals". The only other refusal is of a pick. Which fault is named, and which
  picks are refused, is only tested.
- `expect_match` succeeds exactly when `compare` finds a match, and returns that match's bindings.
  It never reports a mismatch as undecided, or the reverse.

**These are checked on every call,** by checks that are proved to imply them. If the search
ever broke one, the call would panic rather than return.
- In a match, the expected rows with the bindings filled in are the actual rows, one for one, and a
  label means the same key everywhere. With a snapshot, the actual rows are exactly those and the
  old rows that should stay, in the checked columns.
- In a match, a new row never has an old row's key, unless that row should be gone and its table is
  named as reusing keys. A row whose key is picked or spelled out never has a gone row's key.
- In a match or a partial match, two labels of one table, in its key column or picked in it, are
  never bound to the same key. A pick's label is bound to the key of the old row that it fits.
- A mismatch shows at least one difference.
- In a partial match, any label that's bound, other than a pick's, has the key of the actual row
  that its row is paired with. If it names rows in several tables, the first of them counts.
- A partial match binds a label if all the rows that it names are paired, and with the same key.
  This check skips a label whose key equals that of a pick's label, even one in another table.
  Whether it's bound then, or when its rows disagree, is only tested.

**These are only tested.** The random tables have number, text, byte and mixed keys in any column,
extra tables and columns, and different orders on the two sides. Some have snapshots, picks and
reused keys.
- A mismatch is reported only when no binding would work. The proofs say that the search gives one
  answer, and not that it misses no match. This is compared with trying every binding on small
  random tables, and tried on rings and timetables that need deep backtracking.
- A partial match pairs no row twice, and none that a snapshot rules out. It lists exactly its own
  differences. Every field of each is compared with a plain model, and the text has a line for each.
- When `is_best` is true, no allowed pairing has fewer mistakes than the one that was chosen, or as
  few and wins the tie. This is compared with trying every pairing, also in several unrelated sets
  of tables at once.
- One wrong cell among about 200 look-alikes averages fewer than five differences at the default
  budget, though one report can have more. The cell is a value, or a reference that's null or to
  another row. That's promised for these shapes:
  - a join that's drawn at random, or in which every student takes three courses
  - a tree that's drawn at random, or a balanced binary one
  - a chain, and a ring with `next` alone or with `next` and `prev`
- Two swapped statuses among 1,000 orders are shown as just those wrong values, provided that
  another checked column tells the two orders apart. So are 3,000 quantities that are each one too
  high.
- If one column of references is wrong in many rows or all, the others aren't blamed, provided that
  they tell the rows apart and refer to rows that all differ. "Limits" has the exceptions.
- Row order doesn't change a partial match, apart from the positions of its rows.
- The default budget decides ordinary tables, including some of 100,000 rows. Tables that share
  keys, and tables with a type column that refers to a table of types, may be listed in any order.
- 100,000 untouched old rows need no budget, and take at most three times as long as matching as
  many.
- A wide table's report takes about as long as a narrow one's with as many cells.
- Differences and refusals are worded as intended.
