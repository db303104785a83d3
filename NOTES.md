# Notes

## Open questions about the spec
None.

## Rules that must always hold
1. If I'm told that my tables match, they do: with the bindings filled in, the expected rows are
   the stored rows, one for one. With a snapshot, the stored rows are exactly the old ones with the
   deletions, changes and new rows that I wrote.
2. An old row that should stay never passes for a new one, in any table. Nor does an actual row with
   a gone row's key, unless that key is given up. Only a gone row with no label gives up its key,
   and only in a table that I name as reusing keys.
3. Two different labels never bind to the same key in one table.
4. A label means the same key everywhere.
5. If I'm told that my tables don't match, no binding would make them match.
6. Row order, in the snapshot too, changes only the positions in an answer. So it never turns a
   match into a mismatch.
7. If the budget stops the search before it has found a match or ruled one out, I'm told that it's
   undecided. A changed cell, a lost row, or a gone row's key that's still stored and isn't given
   up, rules one out whatever the budget. Untouched old rows use no budget.
8. Every difference that I'm shown is real under the partial match, and none is left out. A mismatch
   always has one.
9. A partial match's bindings are the keys of the rows that it pairs, but a pick's label is always
   bound to the key of its old row.
10. If I'm told that a partial match is the best, no allowed pairing has fewer mistakes than the one
    that was chosen, or as few and wins the tie. README.md says which pairings are allowed, and how
    mistakes are counted.

## Other rules
- Where look-alikes allow several bindings, one is returned, and it's the same one on every call.
- Work is charged after each guess, so a search can overrun its budget by one guess, and a verdict
  from that guess stands.
- The search for the best partial match stops early, with `is_best` false, if the budget is plainly
  too small for it.
- Two rows have the same values if they agree in every column in which no expected row has a label.
  Two paired rows that don't, and have no right cell and no right reference to them, have nothing in
  common.
- Every reference to a missing row is miswired, unless it's to a pick's label. Those in one column
  are still one mistake if they all hold the same value.
- A missing row's own label is one that it's the first to name. A key that's spelled out, or taken
  from a pick or an earlier table, is a mistake like its other cells.
- In a partial match, a label that's a key in several tables takes its key from the first of them
  in the expected list. It's left out of the bindings if that would give two labels of a later table
  the same key. So is a new row's label, if the row is paired with a key that a pick's label has in
  that table, though the pairing is kept.
- A miswired reference has a `found_label` only if that label stands for the key that was found.
- Each kind of difference is listed by table, then row, then column, in the caller's order.
- A key is old only in a table whose snapshot has it. So a row that takes its key from a pick in
  another table may be new.
- Faults in the tables are refused first, then the first bad name of a table that reuses keys, and
  then faults in the picks, which are read in order. Where two picks clash, the later one is named.
- A pick is refused if it names a column that its snapshot table has twice.
- Picks may overlap: a row may be gone twice, or have a label and be gone.
- Of equal rows in a table with no key, the old rows account for the earliest actual ones. If
  there are too few, any of the equal old rows may be the one that's shown as lost.
