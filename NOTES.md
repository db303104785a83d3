# Notes

## Open questions about the spec
- **Is `is_best` about the pairing that was chosen, or the one that's shown?** We say the chosen one.
  Two rows with nothing in common are shown as missing and unexpected only afterwards, and `rows`
  leaves them unpaired. If one of them held the same wrong key as the other references to a label,
  counting mistakes from `rows` gives more than the chosen pairing has.

## Rules that must always hold
1. If I'm told that my tables match, they do: with the bindings filled in, the expected rows are
   the stored rows, one for one.
2. Two different labels never bind to the same key in one table.
3. A label means the same key everywhere.
4. If I'm told that my tables don't match, no binding would make them match. So row order never
   turns a match into a mismatch.
5. If the budget stops the search before it has found a match or ruled one out, I'm told that it's
   undecided.
6. Every difference that I'm shown is real under the partial match, and none is left out. A mismatch
   always has one.
7. A partial match's bindings are the keys of the rows that it pairs.
8. Row order changes only the positions in a report.
9. If I'm told that a partial match is the best, no pairing has fewer mistakes, or as few and wins
   the tie. README.md says how mistakes are counted.

## Other rules
- Rows are counted from 0, in the order that the caller gave them.
- Where look-alikes allow several bindings, one is returned, and it's the same one on every call.
- Work is charged after each guess, so a search can overrun its budget by one guess, and a verdict
  from that guess stands.
- The search for the best partial match stops early, with `is_best` false, if the budget is plainly
  too small for it.
- Two rows have the same values if they agree in every column in which no expected row has a label.
- Two paired rows have nothing in common if they don't have the same values, and have no right cell
  and no right reference to them.
- Every reference to a missing row is miswired. Those in one column are still one mistake if they all
  hold the same value.
- A missing row's own label is one that it's the first to name. A key that's spelled out, or taken
  from an earlier table, is a mistake like its other cells.
- In a partial match, a label that's a key in several tables takes its key from the first of them
  in the expected list. It's left out of the bindings if that would give two labels of a later table
  the same key.
- A miswired reference has a `found_label` only if that label stands for the key that was found.
- Each kind of difference is listed by table, then row, then column, in the caller's order.
