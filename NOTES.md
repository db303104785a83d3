# Notes

## Open questions about the spec
- **Is a stored row that nobody expected a mismatch?** We say yes: a table that's checked is checked
  whole. To check part of one, supply just those rows.
- **What makes a partial match the best?** We pair as many rows as possible with a row that has the
  same field values, and then get as many cells right as possible. So where a fault can be read as
  a wrong reference or as a wrong value, it's shown as a wrong reference. That can be long: two
  customers' orders with their statuses swapped, and ten lines each, are shown as 22 miswired
  references. Counting only wrong cells would show two wrong values.
- **What if the budget runs out after a match has been ruled out,** while the best partial match is
  still being sought? The question has been decided by then, so we report a mismatch, and say that
  a closer partial match may exist. Read to the letter, the spec would call that undecided, and then
  two swapped references among 30 orders would often get no report at all.
- **Does a column that refers to several tables need a second one that says which?** Among
  look-alikes with overlapping keys, it does in practice. Without one, matching tables of 30 rows
  each are undecided about half the time. Deciding those would take another kind of search.

## Rules that must always hold
1. If I'm told that my tables match, they do: with the bindings filled in, the expected rows are
   the stored rows, one for one.
2. Two different labels never bind to the same key in one table.
3. A label means the same key everywhere.
4. If I'm told that my tables don't match, no binding would make them match. So row order never
   turns a match into a mismatch.
5. If the budget stops the search before it has found a match or ruled one out, I'm told that it's
   undecided.
6. Every difference that I'm shown is real under the partial match, and none is left out. A mismatch
   always has one.
7. A partial match's bindings are the keys of the rows that it pairs.

## Other rules
- Rows are counted from 0, in the order that the caller gave them.
- Where look-alikes allow several bindings, one is returned, and it's the same one on every call.
- Work is charged after each guess, so a search can overrun its budget by one guess, and a verdict
  from that guess stands.
- Two leftover rows with no right cell, and no right reference to them, are shown as a missing row
  and an unexpected one. Other leftovers are paired, and shown with their wrong values.
- In a partial match, a label that's a key in several tables takes its key from the first of them
  in the expected list. It's left out of the bindings if that would give two labels of a later table
  the same key.
- A miswired reference has a `found_label` only if that label stands for the key that was found.
- Each kind of difference is listed by table, then row, then column, in the caller's order.
