// Checks a copy of a table of customers, which has some real damage and one write in transit.

import copycheck { Check, MemoryStore, Options, Row, RowKey }
import tasks

fn customer(id: Int, name: Str, balance: Str = "10.25") -> Row {
  Row { key: RowKey.of_int(id), fields: Map.of_pairs([("name", name), ("balance", balance)]) }
}

fn main() {
  var source = MemoryStore()
  for id in 0..50_000 { source.put(customer(id, "Customer {id}")) }

  var target = copy source
  target.remove(RowKey.of_int(1200))
  target.put(customer(77_000, "Test account"))
  target.put(customer(9000, "Customer 9000", "10.00"))
  for id in 31_000..31_003 { target.put(customer(id, "Customer 3")) }

  in_transit = customer(42, "Customer 42", "99.00")
  source.put(in_transit)

  var check = Check(Options { delay: 200ms })
  loop {
    match check.next(Clock.now()) {
      :ask(requests) => for request in requests {
        store = if request.side is :source { source } else { target }
        reply = store.run(request.query)  // Query your own database here.
        check.answer(request, reply, Clock.now())
      }
      :wait_until(due) => {
        target.put(in_transit)  // The replica catches up while the check waits.
        if tasks.sleep(due - Clock.now()) is not :woke { break }
      }
      :done => break
    }
  }

  Console.print("{check.report()}")
}
