# A map of the code

`compare`, in ../unknownkeys.stet, takes a call through these folders. tables.stet has the types
that a caller passes in, and samples.tests has a short way to write them in tests.

| Folder | Its job | What a slip there could do |
|-|-|-|
| input/ | Refuses bad tables, and turns the rest into a `Problem` | Give a wrong refusal, mismatch or report |
| search/ | Searches for a match | Miss a match, or use more of the budget |
| closest/ | After a mismatch, searches for the best partial match | Make `is_best` wrong |
| guesses/ | Guesses at a good partial match, for closest/ to beat | Make a report longer or slower |
| output/ | Puts the answer back into the caller's terms | Describe it wrongly |
| checks/ | Says what a right answer is, and checks the one that was found | Let a wrong one through |

## input/
- validation.stet refuses the tables that can't be compared.
- sorting.stet sorts the rows, so that their order can't matter. sorting_proofs.stet shows why.
- picks.stet works out what the picks say. finder.stet finds the rows that one fits. It's proved to,
  since checks/ uses it too.
- old_rows.stet checks a snapshot's rows, and sets them aside.
- problem.stet numbers the rows and values that are left. It defines a *look*, which is what a row
  holds in the columns that have no labels.

## search/
- links.stet makes a graph of each side.
- narrowing.stet rules out candidates without guessing, and partition.stet keeps those that are
  left.
- search.stet backtracks among them.
- budget.stet counts the work, both here and after a mismatch.

## closest/
- closest.stet runs the stages, and says why `is_best` may be true. Start there.
- branch_and_bound.stet is the search that each stage makes.
- pairing.stet is a partial match while it's being built, and cost.stet says which of two is better.
  bundles.stet and leftovers.stet keep parts of that cost up to date.

## guesses/
- greedy.stet makes the first pairing. It begins with right_columns.stet, for a table in which one
  column is often wrong, and then goes by the fingerprints of likeness.stet.
- repairs.stet finds a lone wrong cell by putting each suspect right. It's the only guess that uses
  the budget.
- blind.stet pairs again without the most misleading column.
- trades.stet moves rows to where their references lead, and holders.stet is its index.
- overlaps.stet compares each column's values, for likeness.stet and blind.stet.

## output/
- differences.stet has the types of a partial match, and their text.
- report.stet fills them in, or a match.

## checks/
These read the caller's own tables. Keep their spec functions apart from the code that they judge,
however alike they look, or one slip would change both.
- comparable.stet says which tables have to be accepted.
- rules.stet checks a match, and change_rules.stet one with a snapshot.
- pick_rules.stet checks the labels of picks, and partial_rules.stet a partial match's bindings.

## The tests
A module's own tests are beside it. The rest go through `compare`:
- ../unknownkeys.tests has small examples, and ../tests/ has a file for each kind of case.
- ../tests/models/ has slow, plain readings of the rules. They call none of the package's code, and
  have to stay that way.
- ../tests/support/ has the helpers. cases.tests and worlds.tests are for tables that are written by
  hand, with a snapshot and without, and plans.tests for those of a given shape. outcomes.tests
  reads an answer. The others make random tables.
- ../test/ has the scripts that time large tables in an optimized build, and one that runs the
  examples of ../README.md.
