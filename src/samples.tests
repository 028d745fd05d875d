// Shorthand that the other tests share.

import ./key { RowKey }
import ./memory_store { MemoryStore }
import ./row { Row }

pub fn id(number: Int) -> RowKey { RowKey.of_int(number) }

pub fn row_with(number: Int, take fields: List<(Text, Text?)>) -> Row {
  Row { key: id(number), fields: Map.of_pairs(fields) }
}

pub fn named(number: Int, name: Str) -> Row { row_with(number, [("name", name)]) }

// A row that has a name, a note and a version.
pub fn noted(number: Int, name: Str, version: Str = "1") -> Row {
  Row { ..row_with(number, [("name", name), ("note", "note {number}")]), version }
}

pub fn noted_store(count: Int) -> MemoryStore {
  var store = MemoryStore()
  for number in 0..count { store.put(noted(number, "row {number}")) }
  store
}

pub fn second(number: Int) -> Moment { Moment.from_seconds(number) }

pub fn just_past(seconds: Int) -> Moment { second(seconds) + 1us }

pub fn numbered_store(count: Int) -> MemoryStore {
  var store = MemoryStore()
  for number in 0..count { store.put(named(number, "row {number}")) }
  store
}
