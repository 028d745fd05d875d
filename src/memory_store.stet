// A store that's held in memory, for demos and tests. It also shows what each query means.

import ./key { KeyRange, RowKey }
import ./query { Query, Reply }
import ./row { Row, Summary }

pub type MemoryStore { rows: List<Row> }
  claim every i in 1..@rows.size { @rows[i - 1].key < @rows[i].key }

pub fn MemoryStore.new() -> MemoryStore { MemoryStore { rows: [] } }

pub fn MemoryStore.get(self, key: RowKey) -> read Row? { @rows[try @find(key)] }

// Adds a row, or replaces the one with its key. It's fastest to add rows in the order of their
// keys.
pub fn MemoryStore.put(edit self, take row: Row) {
  if @find(row.key) is some(index) {
    @rows[index] = row
  } else {
    @rows.insert(@count_before(row.key), row)
  }
}

pub fn MemoryStore.remove(edit self, key: RowKey) {
  if @find(key) is some(index) { @rows.remove(index) }
}

pub fn MemoryStore.run(self, query: Query) -> Reply {
  match query {
    :summary(range) => :summary(Summary.of(@rows_in(range)))
    :every_nth_key(range, n) => {
      rows = @rows_in(range)
      var keys = List<RowKey>()
      for index in n..rows.size by n { keys.push(rows[index].key) }
      :keys(keys)
    }
    :rows(range, limit) => :rows(@rows_in(range).first_items(limit))
    :rows_by_key(keys) => :rows(keys.filter_map(key => copy @get(key)))
  }
}

fn MemoryStore.rows_in(self, range: KeyRange) -> [Row] {
  start = if range.from is some(from) { @count_before(from) } else { 0 }
  rest = @rows[start..]
  rest[..rest.partition_point(row => range.has(row.key))]
}

fn MemoryStore.find(self, key: RowKey) -> Int? {
  index = @count_before(key)
  if (try @rows.get(index)).key == key { index } else { none }
}

fn MemoryStore.count_before(self, key: RowKey) -> Int {
  @rows.partition_point(row => row.key < key)
}
