// What a partial match's bindings have to do with its rows, and a check of that. Like the check of
// a match, it reads the caller's own tables.

import ../tables { ActualTable, ExpectedTable, Pick, Value, is_picked }
import ./rules { Bindings }

// The label that names an expected row, and the key of the actual row that it's paired with.
pub data Naming { label: Text?, key: Value? }

pub spec fn bindings_follow_rows(
  expected: [ExpectedTable],
  actual: [ActualTable],
  rows: [List<Int?>],
  bindings: Bindings,
  picks: [Pick],
) -> Bool {
  if rows.size != expected.size { return false }
  namings = range_list(0, rows.size).flat_map(t => namings_of(expected[t], actual, rows[t]))
  has_first_keys(namings, bindings, picks) and binds_agreed_labels(namings, bindings, picks)
}

// Each binding that isn't a pick's is the key of the first row that its label names.
pub spec fn has_first_keys(namings: [Naming], bindings: Bindings, picks: [Pick]) -> Bool {
  every label, key in bindings {
    is_picked(label, picks) or any at, naming in namings {
      naming.label == label and naming.key == key and every i in 0..at { namings[i].label != label }
    }
  }
}

// A label whose row is paired is bound, unless it names another row that doesn't have that key, or
// a pick's label has it.
pub spec fn binds_agreed_labels(namings: [Naming], bindings: Bindings, picks: [Pick]) -> Bool {
  every naming in namings {
    if naming.label is some(label) and naming.key is some(key) {
      bindings.has(label)
        or any other in namings { other.label == label and other.key != naming.key }
        or is_picked_key(key, bindings, picks)
    }
  }
}

pub spec fn is_picked_key(key: Value, bindings: Bindings, picks: [Pick]) -> Bool {
  any pick in picks { pick.kind is :label(label) and bindings.get(label) == key }
}

pub spec fn namings_of(wanted: ExpectedTable, actual: [ActualTable], partners: [Int?]) -> [Naming] {
  range_list(0, wanted.rows.size).map(r => {
    Naming { label: label_of(wanted, r), key: paired_key(wanted, actual, partners, r) }
  })
}

pub spec fn label_of(wanted: ExpectedTable, r: Int) -> Text? {
  c = try wanted.columns.find(try wanted.key)
  if wanted.rows.get(r)?.get(c) is some(:label(label)) { label } else { none }
}

pub spec fn paired_key(
  wanted: ExpectedTable,
  actual: [ActualTable],
  partners: [Int?],
  r: Int,
) -> Value? {
  stored = actual[try actual.find_where(each => each.name == wanted.name)]
  s = try stored.columns.find(try wanted.key)
  if partners.get(r) is some(some(partner)) { stored.rows.get(partner)?.get(s) } else { none }
}

pub fn confirm_bindings(
  expected: [ExpectedTable],
  actual: [ActualTable],
  rows: [List<Int?>],
  bindings: Bindings,
  picks: [Pick] = [],
) -> Bool {
  claim if result {
    bindings_follow_rows(expected, actual, rows, bindings, picks)
  }

  if rows.size != expected.size { return false }
  var namings = List<Naming>()
  for t in 0..rows.size { namings.append(list_namings(expected[t], actual, rows[t])) }
  prove identical(
    namings,
    range_list(0, rows.size).flat_map(t => namings_of(expected[t], actual, rows[t])),
  )
  confirm_namings(namings, bindings, picks)
}

fn list_namings(wanted: ExpectedTable, actual: [ActualTable], partners: [Int?]) -> List<Naming> {
  claim result == namings_of(wanted, actual, partners)

  key = wanted.key else return List.filled(wanted.rows.size, Naming { label: none, key: none })
  stored =
    actual[actual.find_where(each => each.name == wanted.name) else panic("it was validated")]
  c = wanted.columns.find(key) else panic("it was validated")
  s = stored.columns.find(key) else panic("it was validated")
  List.filled_by(wanted.rows.size, r => Naming {
    label: if wanted.rows[r][c] is :label(label) { label } else { none },
    key: if partners[r] is some(partner) { stored.rows[partner][s] } else { none },
  })
}

fn confirm_namings(namings: [Naming], bindings: Bindings, picks: [Pick]) -> Bool {
  claim if result {
    has_first_keys(namings, bindings, picks) and binds_agreed_labels(namings, bindings, picks)
  }

  var firsts = Map<Text, Int>(), disputed = Set<Text>()
  for at, naming in namings {
    invariant every label, first in firsts {
      0 <= first < at
        and namings[first].label == label
        and every i in 0..first { namings[i].label != label }
    }

    invariant every i in 0..at {
      if namings[i].label is some(label) { firsts.has(label) }
    }

    invariant every label in disputed {
      firsts.get(label) is some(first)
        and any other in namings { other.label == label and other.key != namings[first].key }
    }

    label = naming.label else continue
    first = firsts.get_or_insert(label, at)
    if naming.key != namings[first].key { disputed.add(label) }
  }

  picked = tables.picked_labels(picks)
  picked_keys = keys_of_picks(bindings, picks)
  bindings.all(
    (label, key) => picked.has(label)
      or (firsts.get(label) is some(first) and namings[first].key == key)
  )
    and firsts.all((label, first) => {
      namings[first].key is not some(key)
        or bindings.has(label)
        or disputed.has(label)
        or picked_keys.has(key)
    })
}

fn keys_of_picks(bindings: Bindings, picks: [Pick]) -> Set<Value> {
  claim every key in result { is_picked_key(key, bindings, picks) }

  var keys = Set<Value>()
  for pick in picks {
    if pick.kind is :label(label) and bindings.get(label) is some(key) { keys.add(key) }
  }

  keys
}
