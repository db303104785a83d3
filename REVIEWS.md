# Reviews

## 2027-01-08, of a252d39
I found two bugs. Neither is a wrong verdict: I saw no false match, false mismatch or panic.

### Bugs
**1. Correct tables are undecided, depending on the order that the tables are listed in.** A like
refers to a post or a photo, and its `type` column says which, by referring to a table of types.
Expect these, in this order, with i from 0 to 29:

| Table | Columns | Expected rows |
|-|-|-|
| posts | id (key) | `<post{i}>` |
| photos | id (key) | `<photo{i}>` |
| likes | type, target | i % 3 copies each of `<post>` `<post{i}>` and of `<photo>` `<photo{i}>` |
| types | id (key), name | `<post>` "post"; `<photo>` "photo" |

Store exactly those 122 rows, with `<post{i}>` and `<photo{i}>` both i + 1, `<post>` 1 and `<photo>` 2.
- Right answer: a match. README.md says that the default budget decides ordinary tables. Its
  exception for overlapping keys is for when "no other column says which", and here one does.
- What it did: `:undecided`, so `expect_match` fails a test of correct code. A budget of 2 billion
  ran for 48 s and was still undecided. With types listed first, it matches with a budget of 10,000.
- It happens with distinct posts and photos too. With 3,000 of each, a different value in each row
  and one like apiece, it's undecided. With types first, that matches in 13 ms.

**2. One miswired reference in a join of 195 rows is shown as 64 differences.** Expect students
`<s0>` to `<s44>` and courses `<c0>` to `<c14>`, each with only a key, and then a table (student,
course) with no key. Student i takes courses (i + k * (1 + i / 15)) % 15, for k = 0, 1 and 2. Store
that with `<s{i}>` and `<c{i}>` both i + 1, but store the row 1 1 as 1 8.
- Right answer: that one reference, or a few. README.md says that one fault among 200 look-alikes in
  a join "averages fewer than five differences".
- What it did: it showed 64 differences, with `is_best` false, and as many with a budget of 2
  billion. The same kind of fault in each of the 135 rows in turn averaged 64. So did 30 random
  joins of this size in which each student has three courses and each course nine students. With 20
  students and 10 courses, the average was 23.

### For the owner to decide
These are as README.md or NOTES.md has them, but could hurt a user.
- **A gone row with a label keeps its key,** which the ticket didn't ask for. It's easy to run into:
  give an order a label in order to pick its lines as gone, and pick the order as gone too. If the
  new order reuses its key, correct code gets a missing order, an unexpected one and a miswired
  line, and nothing says that the label is why. With the key spelled out in the pick, it matches.
- **Code that does nothing can match,** if a row should be deleted and an equal one stored. README.md
  warns of that for a table that reuses keys. It's also so in every table with no key, where it
  doesn't. There, deleting the wrong row matches too, if the two agree in the checked columns.
- **An old reference to a reused key isn't noticed.** An old note on gone line 2 stays, and a new
  line takes key 2. That matches, though the note is now on another line.
- **The two cases that the budget seldom helps begin at small sizes.** Bug 1's tables with no `type`
  column and no types are correct but undecided at 12 posts and 12 photos. A full join with two
  references swapped is a mismatch at 6 by 6, and undecided at 8 by 8.

### What I tried
- 100,000 small random cases against a brute-force model of my own, with snapshots, picks, reused
  and shared keys, and budgets from 0 up. It checked verdicts, a match's bindings, where each
  difference is, and `is_best`. All agreed. A case with over 6,000 pairings wasn't searched for a
  missed match or a better pairing.
- 16,000 random schemas of up to 1,000 rows, built from a known answer, half of them with two cells
  swapped. Some had shared keys, or a type column of plain text. All were decided, and every
  unspoiled one matched.
- Twelve shapes of 100,000 rows, as they should be and with up to ten kinds of fault, such as half
  the rows lost, every row stored twice or a column of nulls. The slowest took 7 s. Also 100
  reference columns, and 100,000 picks with reused keys, each under 5 s.
- README.md's first example from another project, cases 1, 3, 4 and 5 of the ticket, empty names,
  odd text and bytes, and the largest budget.

## 2027-01-08, a second review, of 371c290
I found two more bugs, both in reports. I saw no false match, false mismatch or panic. The code is
as it was in the review above, so its bugs are still open.

### Bugs
**1. A partial match is called the best when it isn't, and shows a wrong value, a missing row and an
unexpected one in place of two wrong values.** Compare these, with no snapshot:

| Table | Columns | Expected | Stored |
|-|-|-|-|
| customers | id (key), name | `<ann>` "Ann"; `<bob>` "Bob" | 1 "Ann"; 2 "Bob" |
| orders | id (key), customer, status | `<a>` `<ann>` "paid"; `<b>` `<bob>` "open" | 7 1 "open"; 8 2 "paid" |
| lines | order, sku | `<a>` "tea"; `<b>` "jam" | 7 "tea"; 8 "jam" |
| stock | sku, qty | "tea" 3; "tea" 2 | "jam" 3; "tea" 1 |

- Right answer: four wrong values, which are the two statuses, the sku of stock row 0 and the qty of
  stock row 1. That's four mistakes. Nothing links stock to the other tables, and those are the
  reports that stock and the other three get when they're compared apart.
- What it did: it chose a pairing with five mistakes, and set `is_best` to true, against rule 9 in
  NOTES.md and README.md's "no allowed pairing has fewer mistakes". After the two statuses, it showed:

      stock row 0 (actual row 1): qty should be 3, but is 1
      stock: expected row 1 is missing: ["tea", 2]
      stock: actual row 0 wasn't expected: ["jam", 3]

- It's the same with a budget of 2 billion, and with stock listed first.

**2. One fault in a ring or a tree of 200 rows is shown as dozens of differences.** README.md says
that one fault among 200 look-alikes in "a tree, a chain or a ring averages fewer than five". Bug 2
above is about that sentence too, but for joins. Expect one table with rows `<n1>` to `<n200>`, each
with a column `v` of 0, and store `<n{i}>` with key i. Each fault here is one wrong cell.
- A ring whose rows have `next` and `prev`. Store one row's `next` as the key of the row that's 100
  further round. Done to each row in turn, that averaged 10.7 differences. Row 180 gets 33, though a
  budget of 2 billion finds the one.
- A tree in which the `parent` of `<n{i}>` is `<n{i / 2}>`, and that of `<n1>` is null. The same
  fault in `parent` averaged 5.3, and row 27 gets 59.
- In that tree, store row 26's `v` as 1, and leave every reference right. It shows 53 differences,
  even with a budget of 2 billion. Over all rows, this fault averaged 3.4, as README.md allows.

### For the owner to decide
These are as README.md has them, but could hurt a user.
- **A reference column that's left null gets the right columns blamed,** even where they tell every
  row apart. Expect 20 each of customers, products, stores and days, all with different names, and a
  sale for each product p, store s and day, to customer (p + s) % 20. Store all 8,000 with a null
  customer. It also blames 4,899 right references, and as many after 86 s with a budget of 2 billion.
  With 100,000 rows of 20 random references, one null column took 50 s and 1.5 GB, and was shown as
  1.2 million differences. README.md's slowest time is 15 s.
- **Two swapped statuses can be shown as six miswired lines,** with no word about a status. README.md
  gives that tie for one customer's two orders. It's also so among 1,000 orders of one customer, if
  no checked column tells them apart, though its list of what's tested gives no such exception.

### What I tried
- 155,000 random cases with up to 40 rows a table and ten faults, with snapshots, picks, reused and
  shared keys, and four budgets. I counted each report's wrong cells with a model of my own. For
  99,000 that were called the best, I tried exchanging partners in each table of up to 15 rows. All
  agreed. Bug 1 came from reading the code, and then adding an unrelated table to a known case.
- 17 shapes of trees, chains and rings, with five kinds of fault at 200 rows and two at 100,000. The
  slowest took under 3 s. Also 54 shops of 1,000 orders, with swapped statuses or raised quantities.
- 4,000 schemas in which a type column of text, numbers or picks' labels says which table is referred
  to, in any order, as they should be and with two references swapped. All were decided.
- Correct leagues, timetables, even joins and sets of rings, with keys in order and shuffled. All
  matched, but for some sets of rings of 19,900 rows or more, which were undecided. The two of those
  that I tried with a larger budget matched.
- An audit log that refers to 50 tables, 97,000 picks of three common values each (9 s), and 100,000
  rows under `stet test` in another project.
