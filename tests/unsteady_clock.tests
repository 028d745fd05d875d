// Checks a sound replica by a clock that's often set back, with replies that arrive in any order,
// and sometimes after their request was given up on and retried.

import copycheck { Check, MemoryStore, Options, Reply, Request, Row }
import random
import /src/samples { named }

const delay = 10s

// One row, with the true time of each write to it. The target is always behind by the whole delay.
type Replica { writes: List<Moment> }

fn Replica.run(self, request: Request, now: Moment) -> Reply {
  as_of = if request.side is :source { now } else { now - delay }
  version = @writes.count(written => written <= as_of)
  var store = MemoryStore()
  if version > 0 {
    store.put(Row { ..named(0, "write {version}"), version: "{version}" })
  }

  store.run(request.query)
}

test "however the clock is set back, a write in transit isn't blamed" (seed: u64) {
  is_delay_changed = each(false, true)
  var rng = random.new(seed), now = Moment.epoch(), set_back_by = 0s
  var replica = Replica { writes: [now] }, replies = List<(Request, Reply)>()
  var check = Check(Options { delay, max_rechecks: 1000 })
  for _ in 0..1000 {
    clock = now - set_back_by
    match rng.below(10) {
      0 => {
        now += rng.below(60) * 1s
        replica.writes.push(now)
      }
      1 => set_back_by += rng.below(30) * 1s
      2..=5 => match check.next(clock) {
        :ask(requests) => for request in requests {
          replies.push((request, replica.run(request, now)))
        }
        :wait_until(due) => {
          now += due - clock
          if rng.below(2) == 0 { replica.writes.push(now) }
        }
        :done => {
          expect check.report().findings.is_empty()
          check = Check(check.options)
          replies.clear()
        }
      }
      6 if rng.below(4) == 0 => if not replies.is_empty() {
        check.give_up(replies[rng.below(replies.size)].0) catch :not_needed {}
        check.retry()
      }
      7 if is_delay_changed and rng.below(2) == 0 => check.set_delay(delay + rng.below(4) * 10s)
      else => if not replies.is_empty() {
        (request, reply) = replies.swap_remove(rng.below(replies.size))
        check.answer(request, reply, clock) catch :not_needed {}
      }
    }
  }

  expect check.report().findings.is_empty()
}
