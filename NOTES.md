# Notes

## Open questions about the spec
None.

## Rules that must always hold
1. If I'm told that my tables match, they do: with the bindings filled in, the expected rows are
   the stored rows, one for one. With a snapshot, the stored rows are exactly the old ones with the
   deletions, changes and new rows that I wrote. An old row that should stay never passes for a new
   one, in any table. Nor does an actual row with a gone row's key, unless that key is given up.
2. Two different labels never bind to the same key in one table.
3. A label means the same key everywhere.
4. If I'm told that my tables don't match, no binding would make them match. So row order never
   turns a match into a mismatch.
5. If the budget stops the search before it has found a match or ruled one out, I'm told that it's
   undecided. A changed cell, a lost row, or a gone row's key that's still stored and isn't given
   up, rules one out whatever the budget.
6. Every difference that I'm shown is real under the partial match, and none is left out. A mismatch
   always has one.
7. A partial match's bindings are the keys of the rows that it pairs, but a pick's label is always
   bound to the key of its old row.
8. Row order, in the snapshot too, changes only the positions in a report.
9. If I'm told that a partial match is the best, no allowed pairing has fewer mistakes than the one
   that was chosen, or as few and wins the tie. README.md says which pairings are allowed, and how
   mistakes are counted.
10. Untouched old rows use no budget.
11. Only gone rows give up their keys, and only in the tables that I name as reusing keys. So if I
    name none, no answer depends on reuse. A gone row with a label keeps its key, by rule 2.

## Other rules
- Rows and picks are counted from 0, in the order that the caller gave them.
- Where look-alikes allow several bindings, one is returned, and it's the same one on every call.
- Work is charged after each guess, so a search can overrun its budget by one guess, and a verdict
  from that guess stands.
- The search for the best partial match stops early, with `is_best` false, if the budget is plainly
  too small for it.
- Two rows have the same values if they agree in every column in which no expected row has a label.
- Two paired rows have nothing in common if they don't have the same values, and have no right cell
  and no right reference to them.
- Every reference to a missing row is miswired, unless it's to a pick's label. Those in one column
  are still one mistake if they all hold the same value.
- A missing row's own label is one that it's the first to name. A key that's spelled out, or taken
  from a pick or an earlier table, is a mistake like its other cells.
- In a partial match, a label that's a key in several tables takes its key from the first of them
  in the expected list. It's left out of the bindings if that would give two labels of a later table
  the same key.
- If a partial match pairs a new row with a key that a pick's label has in that table, the pairing is
  kept, and the new row's label is left out of the bindings.
- A miswired reference has a `found_label` only if that label stands for the key that was found.
- Each kind of difference is listed by table, then row, then column, in the caller's order.
- A table's labels are those in its key column, and those that picks give to its old rows.
- A key is old only in a table whose snapshot has it. So a row that takes its key from a pick in
  another table may be new.
- Faults in the tables are refused first, then the first bad name of a table that reuses keys, and
  then faults in the picks, which are read in order. Where two picks clash, the later one is named.
- A pick is refused if it names a column that its snapshot table has twice.
- In a table that reuses keys, an unexpected row with the key of a gone row that has a label says
  which label keeps that key. It says so too if it's just the gone row, never deleted.
- Picks may overlap: a row may be gone twice, or have a label and be gone.
- Of equal rows in a table with no key, the old rows account for the earliest actual ones. If
  there are too few, any of the equal old rows may be the one that's shown as lost.
