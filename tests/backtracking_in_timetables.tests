// Timetables in which each teacher has each hour once and each room once, as in a Latin square.
// They're so regular that a wrong guess isn't found out until others have been made on top of it,
// so the search has to go back several choices. No random table of a few rows needs that.

import random { Rng }
import unknownkeys { ActualTable, Cell, ExpectedTable, Outcome, Value, compare }
import ./support/lists { indexes }

// The teacher for each hour and room of one school.
type Square = List<List<Int>>

const parts: List<Text> = ["hours", "rooms", "teachers"]

// Returns each lesson's hour, room and teacher. Each school has its own, and all are numbered at
// random.
fn lessons(edit rng: Rng, schools: [Square]) -> List<List<Int>> {
  all = indexes(schools.sum(square => square.size))
  ids = parts.map(_ => rng.sample(all, all.size))
  var rows = List<List<Int>>(), first = 0
  for square in schools {
    for hour, teachers in square {
      for room, teacher in teachers {
        rows.push([ids[0][first + hour], ids[1][first + room], ids[2][first + teacher]])
      }
    }

    first += square.size
  }

  rows
}

fn compare_schools(
  edit rng: Rng,
  wanted: [Square],
  stored: [Square],
  budget: Size = 1_000_000,
) -> Outcome {
  labeled =
    lessons(edit rng, wanted).map(ids => List.filled_by(3, c => Cell.label("{parts[c]}{ids[c]}")))
  keyed = lessons(edit rng, stored).map(ids => ids.map(id => Value.int(id)))
  var expected: List<ExpectedTable> = [
    ExpectedTable { name: "lessons", columns: parts, rows: labeled },
  ]
  var actual: List<ActualTable> = [ActualTable { name: "lessons", columns: parts, rows: keyed }]

  count = wanted.sum(square => square.size)
  for name in parts {
    labels: List<List<Cell>> = List.filled_by(count, id => [Cell.label("{name}{id}")])
    keys: List<List<Value>> = List.filled_by(count, id => [Value.int(id)])
    expected.push(ExpectedTable { name, key: "id", columns: ["id"], rows: labels })
    actual.push(ActualTable { name, columns: ["id"], rows: keys })
  }

  compare(expected, actual, budget)
}

// No renumbering turns one of these two into the other.
const rotating: Square = [[0, 1, 2, 3], [1, 2, 3, 0], [2, 3, 0, 1], [3, 0, 1, 2]]
const swapping: Square = [[0, 1, 2, 3], [1, 0, 3, 2], [2, 3, 0, 1], [3, 2, 1, 0]]

// Its lessons all look alike, but they aren't all interchangeable.
const uneven: Square = [
  [0, 1, 2, 3, 4],
  [1, 0, 3, 4, 2],
  [2, 3, 4, 0, 1],
  [3, 4, 1, 2, 0],
  [4, 2, 0, 1, 3],
]

test "a match is found even if an early guess is wrong" (seed: u32) {
  var rng = random.new(seed)
  expect compare_schools(edit rng, [uneven], [uneven]) is :matched(_)
  expect compare_schools(edit rng, [rotating, swapping], [swapping, rotating]) is :matched(_)
}

test "a search that's cut short in the middle of backtracking isn't a mismatch" (seed: u32) {
  var rng = random.new(seed)
  budget = rng.below(3_000)
  expect compare_schools(edit rng, [uneven], [uneven], budget) is not :mismatched(_)
}

test "different timetables are undecided until every guess has been tried" {
  var rng = random.new(1)
  expect compare_schools(edit rng, [rotating], [swapping], each(0, 1, 1_000, 10_000)) is :undecided
  expect compare_schools(edit rng, [rotating], [swapping], 100_000) is :mismatched(_)
}
