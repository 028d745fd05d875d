// A store that's held in memory, for demos and tests. It also shows what each query means.

import ./key { KeyRange, RowKey }
import ./pattern { Cell }
import ./query { Query, Reply }
import ./repair { Repair }
import ./row { Row, Summary }

pub type MemoryStore { rows: List<Row> }
  claim every i in 1..@rows.size { @rows[i - 1].key < @rows[i].key }

pub fn MemoryStore.new() -> MemoryStore { MemoryStore { rows: [] } }

pub fn MemoryStore.get(self, key: RowKey) -> read Row? { @rows[try @find(key)] }

// Adds a row, or replaces the one with its key. It's fastest to add rows in the order of their
// keys.
pub fn MemoryStore.put(edit self, take row: Row) {
  if @find(row.key) is some(index) {
    @rows[index] = row
  } else {
    @rows.insert(@count_before(row.key), row)
  }
}

pub fn MemoryStore.remove(edit self, key: RowKey) {
  if @find(key) is some(index) { @rows.remove(index) }
}

// Returns false, and skips the repair, unless the store holds just what the check read.
pub fn MemoryStore.apply(edit self, repair: Repair) -> Bool {
  if @get(repair.key()) != repair.expected() { return false }
  match repair {
    :delete(held) => @remove(held.key)
    :update(held, changes) => @put(updated(held, changes))
    :insert(row) => @put(row)
  }

  true
}

// An update is a write like any other, so it has to change the row's version.
fn updated(row: Row, changes: Map<Text, Cell>) -> Row {
  var fields = row.fields
  for field, cell in changes {
    match cell {
      :text(text) => fields[field] = text
      :null => fields[field] = none
      :absent => fields.swap_remove(field)
    }
  }

  Row { key: row.key, fields, version: row.version.map(version => "{version}+") }
}

pub fn MemoryStore.run(self, query: Query) -> Reply {
  match query {
    :summary(range) => :summary(Summary.of(@rows_in(range)))
    :every_nth_key(range, n) => {
      rows = @rows_in(range)
      var keys = List<RowKey>()
      for index in n..rows.size by n { keys.push(rows[index].key) }
      :keys(keys)
    }
    :rows(range, limit) => :rows(@rows_in(range).first_items(limit))
    :rows_by_key(keys) => :rows(keys.filter_map(key => copy @get(key)))
  }
}

fn MemoryStore.rows_in(self, range: KeyRange) -> [Row] {
  start = if range.from is some(from) { @count_before(from) } else { 0 }
  rest = @rows[start..]
  rest[..rest.partition_point(row => range.has(row.key))]
}

fn MemoryStore.find(self, key: RowKey) -> Int? {
  index = @count_before(key)
  if (try @rows.get(index)).key == key { index } else { none }
}

fn MemoryStore.count_before(self, key: RowKey) -> Int {
  @rows.partition_point(row => row.key < key)
}
