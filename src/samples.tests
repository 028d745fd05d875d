// Shorthand that the other tests share.

import ./check { Check }
import ./key { RowKey }
import ./memory_store { MemoryStore }
import ./query { Reply }
import ./row { Row }

pub fn id(number: Int) -> RowKey { RowKey.of_int(number) }

pub fn row_with(number: Int, take fields: List<(Text, Text?)>) -> Row {
  Row { key: id(number), fields: Map.of_pairs(fields) }
}

pub fn named(number: Int, name: Str) -> Row { row_with(number, [("name", name)]) }

// A row that has a name, a note and a version.
pub fn noted(number: Int, name: Str, version: Str = "1") -> Row {
  Row { ..row_with(number, [("name", name), ("note", "note {number}")]), version }
}

pub fn noted_store(count: Int) -> MemoryStore {
  var store = MemoryStore()
  for number in 0..count { store.put(noted(number, "row {number}")) }
  store
}

pub fn second(number: Int) -> Moment { Moment.from_seconds(number) }

pub fn numbered_store(count: Int) -> MemoryStore {
  var store = MemoryStore()
  for number in 0..count { store.put(named(number, "row {number}")) }
  store
}

// Runs a check on stores that don't change, and returns the replies that it took.
pub fn run_to_end(
  edit check: Check,
  source: MemoryStore,
  target: MemoryStore,
) -> ignorable List<Reply> {
  var now = second(0), replies = List<Reply>()
  loop {
    match check.next(now) {
      :ask(requests) => for request in requests {
        store = if request.side is :source { source } else { target }
        reply = store.run(request.query)
        check.answer(request, reply, now)
        replies.push(reply)
      }
      :wait_until(due) => now = due
      :done => return replies
    }
  }
}
