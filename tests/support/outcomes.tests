// Ways to read what `compare` returned.

import unknownkeys {
  ChangedCell, LostRow, MissingRow, Miswired, Outcome, PartialMatch, Place, UnexpectedRow,
  WrongValue,
}

// Fails the test unless it's a mismatch.
pub fn mismatch(take outcome: Outcome) -> PartialMatch {
  :mismatched(partial) = take outcome else panic("it should be a mismatch")
  partial
}

pub fn difference_count(partial: PartialMatch) -> Int {
  partial.miswired.size
    + partial.wrong_values.size
    + partial.missing_rows.size
    + partial.unexpected_rows.size
    + partial.changed_cells.size
    + partial.lost_rows.size
}

// The same, where a planted fault may have left tables that still match.
pub fn shown_count(outcome: Outcome) -> Int {
  match outcome {
    :matched(_) => 0
    :mismatched(partial) => difference_count(partial)
    :undecided => panic("the budget is enough for a verdict")
  }
}

// Returns how many differences each column has, and each table for its rows.
pub fn blamed(partial: PartialMatch) -> Text {
  var counts = Map<Text, Int>()
  for each in partial.miswired { counts.increment("miswired {each.place.column}") }
  for each in partial.wrong_values { counts.increment("wrong {each.place.column}") }
  for each in partial.missing_rows { counts.increment("missing {each.table_name}") }
  for each in partial.unexpected_rows { counts.increment("unexpected {each.table_name}") }
  for each in partial.changed_cells { counts.increment("changed {each.column}") }
  for each in partial.lost_rows { counts.increment("lost {each.table_name}") }
  counts.map((what, count) => "{count} {what}").join(", ")
}

// Leaves out the positions of rows, which are all that may depend on their order.
pub fn summary(outcome: Outcome) -> Text {
  match outcome {
    :matched(found) => "{found.bindings}"
    :mismatched(partial) => {
      lines = partial.miswired.map(each => "{Miswired { ..each, place: unnumbered(each.place) }}")
        + partial.wrong_values.map(each => "{WrongValue { ..each, place: unnumbered(each.place) }}")
        + partial.missing_rows.map(each => "{MissingRow { ..each, expected_row: 0 }}")
        + partial.unexpected_rows.map(each => "{UnexpectedRow { ..each, actual_row: 0 }}")
        + partial.changed_cells.map(each => "{ChangedCell { ..each, old_row: 0, actual_row: 0 }}")
        + partial.lost_rows.map(each => "{LostRow { ..each, old_row: 0 }}")
      "{partial.bindings} {lines.sorted()} {partial.is_best}"
    }
    :undecided => "undecided"
  }
}

fn unnumbered(place: Place) -> Place { Place { ..place, expected_row: 0, actual_row: 0 } }
