// Checks that the work of choosing a request doesn't grow with the number of ranges. The check is
// timed against the store that answers it, turn by turn, so that a busy machine slows both alike.

import copycheck { Check, MemoryStore, Options, Row, RowKey }

const row_count = 30_000

fn main() {
  // Every row is missing, and gets a range of its own.
  var source = MemoryStore()
  for id in 0..row_count { source.put(Row { key: RowKey.of_int(id), fields: Map() }) }
  target = MemoryStore()

  var check = Check(Options { delay: 30s, row_limit: 1 }), now = Moment.epoch(), in_stores = 0s
  started = Clock.monotonic()
  loop {
    match check.next(now, limit: 1) {
      :ask(requests) => {
        asked = Clock.monotonic()
        reply = (if requests[0].side is :source { source } else { target }).run(requests[0].query)
        in_stores += Clock.monotonic() - asked
        check.answer(requests[0], reply, now)
      }
      :wait_until(due) => now = due
      :done => break
    }
  }

  in_check = Clock.monotonic() - started - in_stores
  Console.print("{in_check} in the check, and {in_stores} in the stores")
  if check.report().missing().size != row_count { panic("every row is missing") }
  if in_check > 30 * in_stores { panic("the check was too slow") }
}
