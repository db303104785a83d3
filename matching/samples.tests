// Small ways to write tables, for tests.

import ./input/problem { Problem }
import ./input/sorting { validate_and_sort }
import ./tables { ActualTable, Cell, ExpectedTable, Pick, Value }

// Reads a table such as "users id name: @ann A, @bob B". A first column named id is the key. A cell
// is a label if it starts with @, null if it's -, and otherwise a number or a word.
pub fn wanted(text: Str) -> ExpectedTable {
  (name, columns, words) = parse(text)
  rows = words.map(row => row.map(word => cell(word)))
  ExpectedTable { name, key: if columns.first() == "id" { "id" } else { none }, columns, rows }
}

pub fn stored(text: Str) -> ActualTable {
  (name, columns, words) = parse(text)
  rows = words.map(row => row.map(word => cell(word).value() else panic("a stored label")))
  ActualTable { name, columns, rows }
}

// Reads a pick such as "@ann users: name Ann, age 30" or "gone notes: user @ann".
pub fn pick(text: Str) -> Pick {
  (first, names, pairs) = parse(text)
  Pick {
    table_name: names[0],
    values: pairs.map(pair => (pair[0], cell(pair[1]))),
    kind: if first.strip_prefix("@") is some(label) { :label(label) } else { :gone },
  }
}

// `old_keys` are in the first table.
pub fn problem_of(expected: [Str], actual: [Str], old_keys: [Int] = []) -> Problem {
  sorted = validate_and_sort(expected.map(wanted), actual.map(stored))
  Problem(sorted.tables, Set.of(old_keys.map(key => (0, Value.int(key)))))
}

fn parse(text: Str) -> (Text, List<Text>, List<List<Text>>) {
  (head, body) = text.cut(':')
  names = head.words().map(word => "{word}")
  lines = (body else "").split(',').filter(line => not line.is_blank())
  (names[0], copy names[1..], lines.map(line => line.words().map(word => "{word}")))
}

fn cell(word: Str) -> Cell {
  if word.strip_prefix("@") is some(label) { return :label(label) }
  if word.to_int() is some(number) { return :int(number) }
  if word == "-" { :null } else { :text(word) }
}
