// Ways to read what `compare` returned.

import unknownkeys { Outcome, PartialMatch }

// Fails the test unless it's a mismatch.
pub fn mismatch(take outcome: Outcome) -> PartialMatch {
  :mismatched(partial) = take outcome else panic("it should be a mismatch")
  partial
}
