// A slow and plain reading of the rules for snapshots, which calls none of the package's code.

import unknownkeys { ActualTable, Bindings, Cell, ExpectedTable, Pick, Snapshot, Value }
import ../support/lists { indexes }
import ../support/worlds { World }
import ./model { Stored, fill_in, key_at }

pub data History { world: World, snapshot: Snapshot }

// The old rows, with just the checked columns.
pub fn History.old_rows(self) -> Stored {
  model.stored_rows(World { expected: @world.expected, actual: @snapshot.tables })
}

fn History.table_of(self, pick: Pick) -> Int? {
  @world.expected.find_where(wanted => wanted.name == pick.table_name)
}

fn History.rows_that_fit(self, pick: Pick, keys: Bindings) -> List<Int> {
  before = @snapshot.tables.first_where(each => each.name == pick.table_name) else return []
  indexes(before.rows.size).filter(r => pick.values.all(((column, cell)) => {
    before.columns.find(column) is some(c) and fill_in(cell, keys) == before.rows[r][c]
  }))
}

// Returns the key of each pick's label, or none if some pick makes no sense by itself.
fn History.read_picks(self) -> Bindings? {
  var keys: Bindings = Map()
  for pick in @snapshot.picks {
    t = try @table_of(pick)
    rows = @rows_that_fit(pick, keys)
    if pick.values.is_empty() or rows.is_empty() { return none }
    :label(label) = pick.kind else continue
    if rows.size > 1 or @world.expected[t].key is none or keys.has(label) { return none }
    keys[label] = @old_rows()[t][rows[0]][key_at(@world.expected[t])]
  }

  keys
}

pub fn History.picked_keys(self) -> Bindings { @read_picks() else panic("a pick is refused") }

// The labels in a table's key column, and those that are picked in it.
pub fn History.labels_of(self, t: Int) -> List<Text> {
  var labels = model.labels_of(@world.expected[t])
  for pick in @snapshot.picks {
    if pick.kind is :label(label) and @table_of(pick) == t { labels.push_unique(label) }
  }

  labels
}

pub fn History.labels_by_table(self) -> List<List<Text>> {
  List.filled_by(@world.expected.size, t => @labels_of(t))
}

// Returns the key of an expected row, if it's spelled out or picked.
pub fn History.known_key(self, t: Int, r: Int) -> Value? {
  wanted = @world.expected[t]
  if wanted.key is none { none } else { fill_in(wanted.rows[r][key_at(wanted)], @picked_keys()) }
}

pub fn History.known_keys(self, t: Int) -> List<Value> {
  indexes(@world.expected[t].rows.size).filter_map(r => @known_key(t, r))
}

pub fn History.is_gone(self, t: Int, r: Int) -> Bool {
  @snapshot.picks.any(pick => {
    pick.kind is :gone and @table_of(pick) == t and @rows_that_fit(pick, @picked_keys()).has(r)
  })
}

fn History.gone_keys(self, t: Int) -> List<Value> {
  if @world.expected[t].key is none { return [] }
  rows = @old_rows()[t]
  gone = indexes(rows.size).filter(r => @is_gone(t, r))
  gone.map(r => copy rows[r][key_at(@world.expected[t])])
}

fn History.reuses_keys(self, t: Int) -> Bool { @snapshot.reusing_keys.has(@world.expected[t].name) }

// Returns the old keys that a new row may be paired with.
pub fn History.given_up_keys(self, t: Int) -> List<Value> {
  if not @reuses_keys(t) { return [] }
  @gone_keys(t).filter(key => @labels_of(t).all(label => @picked_keys().get(label) != key))
}

// In a table that reuses keys, returns the label of the gone row that has this key.
pub fn History.keeper_of(self, t: Int, key: Value) -> Text? {
  if not @reuses_keys(t) or not @gone_keys(t).has(key) { return none }
  copy try @labels_of(t).first_where(label => @picked_keys().get(label) == key)
}

pub fn History.are_picks_refused(self) -> Bool {
  keys = @read_picks() else return true
  indexes(@world.expected.size).any(t => {
    labeled = @labels_of(t).filter_map(label => fill_in(:label(label), keys))
    known = @known_keys(t)
    Set.of(labeled).size < labeled.size
      or Set.of(known).size < known.size
      or @gone_keys(t).any(key => known.has(key))
  })
}

// Returns the old rows that have to stay as they were.
pub fn History.staying(self, t: Int) -> List<Int> {
  wanted = @world.expected[t]
  rows = @old_rows()[t]
  indexes(rows.size).filter(r => {
    not @is_gone(t, r) and (wanted.key is none or not @known_keys(t).has(rows[r][key_at(wanted)]))
  })
}

// Puts first a table for each pick's label, whose one row can only be paired with the label's key.
// The model of tables with no snapshot then treats the label as it should.
pub fn History.with_picked_tables(self) -> World {
  var world = copy @world
  for label, key in @picked_keys() {
    world.expected.insert(0, ExpectedTable {
      name: label,
      key: "id",
      columns: ["id"],
      rows: [[:label(label)]],
    })

    world.actual.push(ActualTable { name: label, columns: ["id"], rows: [[key]] })
  }

  world
}

// The tables that someone would have written, to expect the old rows that stay as well.
pub fn History.written_out(self) -> World {
  var whole = copy self
  for t, rows in @old_rows() {
    for r in @staying(t) { whole.world.expected[t].rows.push(rows[r].map(as_cell)) }
  }

  whole.with_picked_tables()
}

pub fn as_cell(value: Value) -> Cell {
  match value {
    :null => :null
    :bool(flag) => :bool(flag)
    :int(number) => :int(number)
    :text(text) => :text(text)
    :bytes(bytes) => :bytes(bytes)
  }
}

// It doesn't look at the tables that reuse keys.
pub fn History.stores_a_gone_key(self) -> Bool {
  stored = model.stored_rows(@world)
  indexes(stored.size).any(t => {
    not @reuses_keys(t)
      and @gone_keys(t).any(key => stored[t].any(row => row[key_at(@world.expected[t])] == key))
  })
}

// Tries every way of binding the labels. Where keys are reused, a new row may have any gone row's
// key, so long as the table's labels stay apart.
pub fn History.has_match(self) -> Bool {
  not @stores_a_gone_key() and model.has_match(@written_out(), @labels_by_table())
}
