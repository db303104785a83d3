# Reviews

## 2027-01-08, of a252d39
I found two bugs. Neither is a wrong verdict: I saw no false match, false mismatch or panic.

### Bugs
**1. Correct tables are undecided, depending on the order that the tables are listed in.** A like
refers to a post or a photo, and its `type` column says which, by referring to a table of types.
Expect these, in this order, with i from 0 to 29:

| Table | Columns | Expected rows |
|-|-|-|
| posts | id (key) | `<post{i}>` |
| photos | id (key) | `<photo{i}>` |
| likes | type, target | i % 3 copies each of `<post>` `<post{i}>` and of `<photo>` `<photo{i}>` |
| types | id (key), name | `<post>` "post"; `<photo>` "photo" |

Store exactly those 122 rows, with `<post{i}>` and `<photo{i}>` both i + 1, `<post>` 1 and `<photo>` 2.
- Right answer: a match. README.md says that the default budget decides ordinary tables. Its
  exception for overlapping keys is for when "no other column says which", and here one does.
- What it did: `:undecided`, so `expect_match` fails a test of correct code. A budget of 2 billion
  ran for 48 s and was still undecided. With types listed first, it matches with a budget of 10,000.
- It happens with distinct posts and photos too. With 3,000 of each, a different value in each row
  and one like apiece, it's undecided. With types first, that matches in 13 ms.

**2. One miswired reference in a join of 195 rows is shown as 64 differences.** Expect students
`<s0>` to `<s44>` and courses `<c0>` to `<c14>`, each with only a key, and then a table (student,
course) with no key. Student i takes courses (i + k * (1 + i / 15)) % 15, for k = 0, 1 and 2. Store
that with `<s{i}>` and `<c{i}>` both i + 1, but store the row 1 1 as 1 8.
- Right answer: that one reference, or a few. README.md says that one fault among 200 look-alikes in
  a join "averages fewer than five differences".
- What it did: it showed 64 differences, with `is_best` false, and as many with a budget of 2
  billion. The same kind of fault in each of the 135 rows in turn averaged 64. So did 30 random
  joins of this size in which each student has three courses and each course nine students. With 20
  students and 10 courses, the average was 23.

### For the owner to decide
These are as README.md or NOTES.md has them, but could hurt a user.
- **A gone row with a label keeps its key,** which the ticket didn't ask for. It's easy to run into:
  give an order a label in order to pick its lines as gone, and pick the order as gone too. If the
  new order reuses its key, correct code gets a missing order, an unexpected one and a miswired
  line, and nothing says that the label is why. With the key spelled out in the pick, it matches.
- **Code that does nothing can match,** if a row should be deleted and an equal one stored. README.md
  warns of that for a table that reuses keys. It's also so in every table with no key, where it
  doesn't. There, deleting the wrong row matches too, if the two agree in the checked columns.
- **An old reference to a reused key isn't noticed.** An old note on gone line 2 stays, and a new
  line takes key 2. That matches, though the note is now on another line.
- **The two cases that the budget seldom helps begin at small sizes.** Bug 1's tables with no `type`
  column and no types are correct but undecided at 12 posts and 12 photos. A full join with two
  references swapped is a mismatch at 6 by 6, and undecided at 8 by 8.

### What I tried
- 100,000 small random cases against a brute-force model of my own, with snapshots, picks, reused
  and shared keys, and budgets from 0 up. It checked verdicts, a match's bindings, where each
  difference is, and `is_best`. All agreed. A case with over 6,000 pairings wasn't searched for a
  missed match or a better pairing.
- 16,000 random schemas of up to 1,000 rows, built from a known answer, half of them with two cells
  swapped. Some had shared keys, or a type column of plain text. All were decided, and every
  unspoiled one matched.
- Twelve shapes of 100,000 rows, as they should be and with up to ten kinds of fault, such as half
  the rows lost, every row stored twice or a column of nulls. The slowest took 7 s. Also 100
  reference columns, and 100,000 picks with reused keys, each under 5 s.
- README.md's first example from another project, cases 1, 3, 4 and 5 of the ticket, empty names,
  odd text and bytes, and the largest budget.
