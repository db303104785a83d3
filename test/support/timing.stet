// Times a comparison, for the scripts in the folder above.

import unknownkeys {
  ActualTable, ExpectedTable, Outcome, PartialMatch, Snapshot, compare, default_budget,
}

pub data Timed { outcome: Outcome, time: Duration }

// Prints how long it took.
pub fn timed(
  name: Str,
  expected: [ExpectedTable],
  actual: [ActualTable],
  budget: Size = default_budget,
  snapshot: Snapshot? = none,
) -> Timed {
  start = Clock.monotonic()
  outcome = compare(expected, actual, budget, snapshot)
  time = Clock.monotonic() - start
  Console.print("{name}: {time.ms()} ms")
  Timed { outcome, time }
}

pub fn Timed.check_matched(self) {
  if @outcome is not :matched(_) { panic("it should match") }
}

pub fn Timed.partial(self) -> read PartialMatch {
  :mismatched(partial) = @outcome else panic("it should be a mismatch")
  partial
}
