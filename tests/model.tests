// A slow and plain reading of the spec, which calls none of the package's code.

import unknownkeys { ActualTable, Bindings, Cell, ExpectedTable, Value }

// Tries every way of binding the labels. Here and below, the two sides list the same tables and
// columns in the same order.
pub fn has_match(expected: [ExpectedTable], actual: [ActualTable]) -> Bool {
  can_finish(expected, actual, Map())
}

fn can_finish(expected: [ExpectedTable], actual: [ActualTable], bindings: Bindings) -> Bool {
  for t, wanted in expected {
    label = labels_of(wanted).first_where(each => not bindings.has(each)) else continue
    return actual[t].rows.any(row => {
      var longer = copy bindings
      longer[label] = row[0]
      are_apart(expected, longer) and can_finish(expected, actual, longer)
    })
  }

  fits(expected, actual, bindings)
}

// Whether filling in the labels gives the actual rows, in any order.
pub fn fits(expected: [ExpectedTable], actual: [ActualTable], bindings: Bindings) -> Bool {
  for t, wanted in expected {
    var left = copy actual[t].rows
    for row in wanted.rows {
      filled = row.filter_map(cell => fill_in(cell, bindings))
      _ = left.remove(left.find(filled) else return false)
    }

    if not left.is_empty() { return false }
  }

  true
}

pub fn are_apart(expected: [ExpectedTable], bindings: Bindings) -> Bool {
  expected.all(wanted => {
    keys = labels_of(wanted).filter_map(label => fill_in(:label(label), bindings))
    Set.of(keys).size == keys.size
  })
}

// A key is always the first column.
pub fn labels_of(wanted: ExpectedTable) -> List<Text> {
  if wanted.key is none { return [] }
  wanted.rows.filter_map(row => if row[0] is :label(label) { some(copy label) } else { none })
}

pub fn fill_in(cell: Cell, bindings: Bindings) -> Value? {
  match cell {
    :label(label) => copy try bindings.get(label)
    :null => :null
    :bool(flag) => :bool(flag)
    :int(number) => :int(number)
    :text(text) => :text(text)
    :bytes(bytes) => :bytes(bytes)
  }
}
