// A store that's held in memory, for demos and tests. It also shows what each query means.

import ./alteration { cell_of }
import ./key { KeyRange, RowKey }
import ./pattern { Cell }
import ./query { Query, Reply }
import ./repair { Repair }
import ./row { Row, Summary }
import ./suspect { Finding, differ }

pub type MemoryStore { rows: List<Row> }
  claim every i in 1..@rows.size { @rows[i - 1].key < @rows[i].key }

pub fn MemoryStore.new() -> MemoryStore { MemoryStore { rows: [] } }

pub fn MemoryStore.get(self, key: RowKey) -> read Row? {
  claim if result is some(row) { row.key == key }

  @rows[try @find(key)]
}

// Adds a row, or replaces the one with its key. It's fastest to add rows in the order of their
// keys.
pub fn MemoryStore.put(edit self, take row: Row) {
  claim identical(@get((old row).key), some(old row))
  claim every key: RowKey {
    key == (old row).key or identical(@get(key), (old self).get(key))
  }

  if @find(row.key) is some(index) {
    @rows[index] = row
  } else {
    @rows.insert(@count_before(row.key), row)
  }
}

pub fn MemoryStore.remove(edit self, key: RowKey) {
  claim @get(key) is none
  claim every other: RowKey {
    other == key or identical(@get(other), (old self).get(other))
  }

  if @find(key) is some(index) { @rows.remove(index) }
}

// Returns false, and skips the repair, unless the store holds just what the check read.
pub fn MemoryStore.apply(edit self, repair: Repair) -> Bool {
  claim result == ((old self).get(repair.key()) == repair.expected())
  claim result or identical(self, old self)
  claim every key: RowKey {
    key == repair.key() or identical(@get(key), (old self).get(key))
  }

  claim every finding: Finding {
    if result and repair.is_for(finding) { not differ(finding.source, @get(repair.key())) }
  }

  if @get(repair.key()) != repair.expected() { return false }
  match repair {
    :delete(held) => @remove(held.key)
    :update(held, changes) => @put(updated(held, changes))
    :insert(row) => @put(row)
  }

  true
}

// An update is a write like any other, so it has to change the row's version.
fn updated(row: Row, changes: Map<Text, Cell>) -> Row {
  claim result.key == row.key
  claim every field: Text {
    cell_of(result, field) == (changes.get(field) else cell_of(row, field))
  }

  var fields = row.fields
  for field, cell in changes {
    invariant every name: Text {
      if changes.get(name) is some(wanted) and not _rest.has(name) {
        cell_of(Row { ..row, fields }, name) == wanted
      } else {
        fields.get(name) == row.fields.get(name)
      }
    }

    match cell {
      :text(text) => fields[field] = text
      :null => fields[field] = none
      :absent => fields.swap_remove(field)
    }
  }

  Row { key: row.key, fields, version: row.version.map(version => "{version}+") }
}

pub fn MemoryStore.run(self, query: Query) -> Reply {
  match query {
    :summary(range) => :summary(Summary.of(@rows_in(range)))
    :every_nth_key(range, n) => {
      rows = @rows_in(range)
      var keys = List<RowKey>()
      for index in n..rows.size by n { keys.push(rows[index].key) }
      :keys(keys)
    }
    :rows(range, limit) => :rows(@rows_in(range).first_items(limit))
    :rows_by_key(keys) => :rows(keys.filter_map(key => copy @get(key)))
  }
}

fn MemoryStore.rows_in(self, range: KeyRange) -> [Row] {
  start = if range.from is some(from) { @count_before(from) } else { 0 }
  rest = @rows[start..]
  rest[..rest.partition_point(row => range.has(row.key))]
}

fn MemoryStore.find(self, key: RowKey) -> Int? {
  claim if result is some(index) { 0 <= index < @rows.size }
  claim every index, row in @rows { (row.key == key) == (result == index) }

  index = @count_before(key)
  if (try @rows.get(index)).key == key { index } else { none }
}

fn MemoryStore.count_before(self, key: RowKey) -> Int {
  @rows.partition_point(row => row.key < key)
}
