// Checks a copy of one row, which was cut short.

import copycheck { Check, MemoryStore, Options, Row, RowKey }
import tasks

fn main() {
  var source = MemoryStore(), target = MemoryStore()
  source.put(Row { key: RowKey.of_int(1), fields: Map.of_pairs([("name", "Bartholomew")]) })
  target.put(Row { key: RowKey.of_int(1), fields: Map.of_pairs([("name", "Bartholo")]) })

  var check = Check(Options { delay: 2s })
  loop {
    match check.next(Clock.now()) {
      :ask(requests) => for request in requests {
        store = if request.side is :source { source } else { target }
        reply = store.run(request.query)  // Query your own database here.
        check.answer(request, reply, Clock.now())
      }
      :wait_until(due) => if tasks.sleep(due - Clock.now()) is not :woke { break }
      :done => break
    }
  }

  Console.print("{check.report()}")
}
