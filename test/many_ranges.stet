// Checks that the work for each reply stays small with 30,000 ranges, for a caller that gives no
// cuts and takes a few requests at a time. Very many cuts, or taking all requests at once, do slow
// it, as README.md says. The check is timed against the stores, turn by turn, so that a busy
// machine slows both alike.

import copycheck { Check, Delay, MemoryStore, Options, Positive, Row, RowKey }
import random

const row_count = 30_000

// How a caller runs a check. It answers one request for each call of `next`, and a reply takes a
// `tick` of its clock.
data Caller { name: Str, limit: Positive, tick: Duration, delay: Delay }

// Every row is missing, and gets a range of its own. Then they're all put back and verified again.
fn is_quick_for(caller: Caller, source: MemoryStore) -> Bool {
  var target = MemoryStore(), is_repaired = false
  started = Clock.monotonic()
  var check = Check(Options { delay: caller.delay, row_limit: 1 })
  var now = Moment.epoch(), in_stores = 0s, rng = random.new(1)
  loop {
    match check.next(now, caller.limit) {
      :ask(requests) => {
        request = requests[rng.below(requests.size)]
        asked = Clock.monotonic()
        reply = (if request.side is :source { source } else { target }).run(request.query)
        in_stores += Clock.monotonic() - asked
        now += caller.tick
        check.answer(request, reply, now)
      }
      :wait_until(due) => now = due + 1s
      :done if is_repaired => break
      :done => {
        if check.report().missing().size != row_count { panic("every row is missing") }
        target = source
        is_repaired = true
        check.verify_again()
      }
    }
  }

  in_check = Clock.monotonic() - started - in_stores
  Console.print("{caller.name}: {in_check} in the check, and {in_stores} in the stores")
  if check.report().mended.size != row_count { panic("every row is mended") }
  in_check <= 20 * in_stores
}

fn time_to_start(cuts: [RowKey]) -> Duration {
  started = Clock.monotonic()
  if Check(Options { delay: 1s }, cuts).next(Moment.epoch()) is :done { panic("nothing was asked") }
  Clock.monotonic() - started
}

fn time_to_give_up(cuts: [RowKey]) -> Duration {
  started = Clock.monotonic()
  var check = Check(Options { delay: 1s }, cuts)
  while check.next(Moment.epoch(), limit: 1) is :ask(requests) { check.give_up(requests[0]) }
  Clock.monotonic() - started
}

fn main() {
  cuts = List.filled_by(row_count, RowKey.of_int)
  (in_order, reversed) = (time_to_start(cuts), time_to_start(cuts.reversed()))
  Console.print("cuts: {in_order} in order, and {reversed} reversed")
  if reversed > 20 * in_order + 1s { panic("unsorted cuts were too slow") }

  giving_up = time_to_give_up(cuts)
  Console.print("giving up on every range: {giving_up}")
  if giving_up > 20 * in_order + 1s { panic("giving up was too slow") }

  var source = MemoryStore()
  for id in 0..row_count { source.put(Row { key: RowKey.of_int(id), fields: Map() }) }

  too_slow = [
    Caller { name: "a clock that stands still", limit: 1, tick: 0s, delay: 30s },
    Caller { name: "no delay", limit: 1, tick: 1ms, delay: 0s },
    Caller { name: "rechecks along the way", limit: 1, tick: 1ms, delay: 30s },
    Caller { name: "a long delay", limit: 1, tick: 1ms, delay: 1h },
    Caller { name: "a pool of workers", limit: 4, tick: 1ms, delay: 30s },
  ].count(caller => not is_quick_for(caller, source))

  if too_slow > 0 { panic("the check was too slow") }
}
