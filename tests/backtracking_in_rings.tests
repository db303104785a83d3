// Rows that all look alike and refer to each other in rings. Every row has one reference in and one
// out, so narrowing learns nothing and the search has to do all of the work.

import random
import unknownkeys { ActualTable, ExpectedTable, Outcome, compare }

fn successors(ring_sizes: [Int]) -> List<Int> {
  var next = List<Int>()
  for size in ring_sizes {
    first = next.size
    for at in 0..size { next.push(first + (at + 1) % size) }
  }

  next
}

fn compare_rings(expected: [Int], actual: [Int]) -> Outcome {
  var wanted = ExpectedTable { name: "t", key: "id", columns: ["id", "next"], rows: [] }
  for at, next in successors(expected) { wanted.rows.push([:label("{at}"), :label("{next}")]) }

  var stored = ActualTable { name: "t", columns: ["id", "next"], rows: [] }
  for at, next in successors(actual) { stored.rows.push([:int(at), :int(next)]) }
  compare([wanted], [stored], 1_000_000)
}

test "one crossed pair among two hundred is a mismatch, and not undecided" {
  expect compare_rings(List.filled(200, 2), List.filled(198, 2) + [4]) is :mismatched(_)
}

fn random_rings(edit rng: random.Rng, row_count: Int) -> List<Int> {
  var sizes = List<Int>()
  while sizes.sum() < row_count { sizes.push(rng.between(1, min(5, row_count - sizes.sum()))) }
  sizes
}

test "rings match exactly when their sizes do" (seed: u32) {
  var rng = random.new(seed)
  row_count = rng.between(1, 60)
  expected = random_rings(edit rng, row_count)
  var actual = copy expected
  rng.shuffle(edit actual)
  expect compare_rings(expected, actual) is :matched(_)

  kept = rng.below(actual.size)
  redrawn = actual[..kept] + random_rings(edit rng, actual[kept..].sum())
  outcome = compare_rings(expected, redrawn)
  expect if expected.sorted() == redrawn.sorted() {
    outcome is :matched(_)
  } else {
    outcome is :mismatched(_)
  }
}

// A row's partner is in the one ring of its size, so most of its candidates are wrong.
test "a match is found even if it takes hundreds of wrong guesses for one row" {
  sizes = List.filled_by(30, at => at + 1)
  var rng = random.new(1)
  for _ in 0..3 {
    expect compare_rings(sizes, rng.sample(sizes, sizes.size)) is :matched(_)
  }
}
