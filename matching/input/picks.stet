// Works out what the picks say about the old rows, and refuses those that say nothing or clash.

import ../checks/rules { Bindings }
import ../tables { ActualTable, Pick, Value }
import ./finder { Finder }
import ./sorting { SortedTable }
import ./validation { Invalid, PickFault }

pub data Picked {
  // The key of each label, and the table that it was picked in.
  keys: Bindings = Map(),
  table_ids: Map<Text, Int> = Map(),
  // By table and key, the labels that were picked in a table or are in its key column.
  labels: Map<(Int, Value), Text> = Map(),
  // The old rows that should be gone, each as a table and one of its sorted rows.
  gone: Set<(Int, Int)> = Set(),
  // The keys that expected rows spell out or take from picks, each with its table.
  expected_keys: Set<(Int, Value)> = Set(),
}

type Picker {
  sorted: [SortedTable],
  old_tables: [ActualTable],
  picked: Picked = Picked {},
  gone_keys: Set<(Int, Value)> = Set(),
  // The tables that have each label in their key column.
  keyed_by: Map<Text, List<Int>> = Map(),
  // The pick that's being read.
  at: Int = 0,
}

pub fn resolve(picks: [Pick], sorted: [SortedTable], old_tables: [ActualTable]) -> Picked
    fails Invalid {
  var picker = Picker { sorted, old_tables }
  for table_id in 0..old_tables.size { picker.read_keys(table_id) }

  var finders = old_tables.map(before => Finder(before))
  for at, pick in picks {
    picker.at = at
    table_id = old_tables.find_where(before => before.name == pick.table_name)
      else refuse(pick.table_name, at, :unknown_table)
    picker.check_values(table_id, pick)
    rows = finders[table_id].rows_that_fit(pick, picker.picked.keys)
    if rows.is_empty() { picker.refuse(table_id, :fits_no_row) }
    match pick.kind {
      :label(label) => picker.give_label(table_id, rows, label)
      :gone => for row in rows { picker.mark_gone(table_id, row) }
    }
  }

  take picker.picked
}

fn Picker.read_keys(edit self, table_id: Int) {
  c = @sorted[table_id].key_column else return
  for row in @sorted[table_id].expected {
    if row[c] is :label(label) { @keyed_by.get_or_insert(label, []).push(table_id) }
    if row[c].value() is some(key) { @picked.expected_keys.add((table_id, key)) }
  }
}

fn Picker.check_values(self, table_id: Int, pick: Pick) {
  if pick.values.is_empty() { @refuse(table_id, :no_values) }
  for (column, cell) in pick.values {
    count = @old_tables[table_id].columns.count(name => name == column)
    if count == 0 { @refuse(table_id, :unknown_column(column)) }
    if count > 1 { @refuse(table_id, :repeated_column(column)) }
    if cell is :label(label) and not @picked.keys.has(label) {
      @refuse(table_id, :unknown_label(label))
    }
  }
}

fn Picker.give_label(edit self, table_id: Int, rows: [Int], label: Text) {
  key = @key_of(table_id, rows[0]) else @refuse(table_id, :no_key)
  if rows.size > 1 { @refuse(table_id, :fits_several(rows.size)) }
  if @picked.keys.has(label) { @refuse(table_id, :repeated_label(label)) }

  @picked.keys[label] = key
  @picked.table_ids[label] = table_id
  @hold_key(table_id, key, label)
  for other_id in @keyed_by.swap_remove(label) else [] {
    @hold_key(other_id, key, label)
    if not @picked.expected_keys.add((other_id, copy key)) { @refuse(other_id, :repeated_key(key)) }
    if @gone_keys.has((other_id, copy key)) { @refuse(other_id, :expected_and_gone(key)) }
  }
}

fn Picker.hold_key(edit self, table_id: Int, key: Value, label: Text) {
  holder = copy @picked.labels.get_or_insert((table_id, key), label)
  if holder != label { @refuse(table_id, :key_has_label(holder)) }
}

fn Picker.mark_gone(edit self, table_id: Int, row: Int) {
  @picked.gone.add((table_id, row))
  key = @key_of(table_id, row) else return
  if @picked.expected_keys.has((table_id, key)) { @refuse(table_id, :expected_and_gone(key)) }
  @gone_keys.add((table_id, key))
}

fn Picker.key_of(self, table_id: Int, row: Int) -> Value? {
  @old_tables[table_id].rows[row][try @sorted[table_id].key_column]
}

fn Picker.refuse(self, table_id: Int, take fault: PickFault) -> never {
  refuse(@old_tables[table_id].name, @at, fault)
}

fn refuse(table_name: Text, at: Int, take fault: PickFault) -> never {
  fail Invalid { table_name, fault: :bad_pick(at, fault) }
}
