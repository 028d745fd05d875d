// Checks stores on which some queries always fail.

import copycheck { Check, KeyRange, MemoryStore, Options, Query }
import random
import ./bench { bench_of }
import ./running { answer_until_idle, finish, requests_at }
import ./tables { Table, Tables, every_kind_of_damage, ids, rows_named }
import /src/samples { id, second }

const defaults = Options { delay: 1s }

test "queries that always fail don't hold up the other ranges, and can be retried after a save" {
  var bench = bench_of(10_000, altered: [9000])
  bench.check = Check(defaults, List.filled_by(99, at => id(100 * (at + 1))))
  while bench.check.next(bench.now) is :ask(requests) {
    for request in requests {
      is_failing = request.side is :target and is_below(request.query, 6400)
      if is_failing { bench.check.give_up(request) } else { bench.answer(request) }
    }
  }

  early = bench.finish()
  expect early.altered() == [id(9000)]
  expect early.ranges(:unchecked) == [KeyRange { until: id(6400) }]

  bench.check = Check.resume(bench.check.save())
  expect bench.check.next(bench.now) is :done
  bench.check.retry()
  report = bench.finish()
  expect report.ranges(:matched)[0] == KeyRange { until: id(9000) }
  expect report.altered() == [id(9000)] and report.ranges(:unchecked).is_empty()
}

fn is_below(query: Query, number: Int) -> Bool {
  query is :summary(range) and range.until is some(until) and until <= id(number)
}

test "giving up on a recheck leaves its row undecided, until a retry" {
  rows = rows_named("right", 0, 10)
  tables = Tables {
    source: Table { rows },
    target: Table { rows: rows[..3] + rows_named("wrong", 3, 4) + rows[4..] },
  }

  var check = Check(defaults)
  answer_until_idle(edit check, (side, query) => tables.run(side, query))
  request = requests_at(check, second(2))[0]
  check.give_up(request)
  report = check.report()
  expect check.next(second(2)) is :done and report.status() is :unchecked
  expect report.undecided == [id(3)] and report.findings.is_empty()

  reply = tables.run(request.side, request.query)
  expect check.answer(request, reply, second(2)) fails :not_needed
  expect check.give_up(request) fails :not_needed

  check.retry()
  expect check.answer(request, reply, second(2)) fails :not_needed
  expect check.give_up(request) fails :not_needed
  expect finish(edit check, (side, query) => tables.run(side, query)).altered() == [id(3)]
}

test "giving up on one store's request stops the other's" {
  var check = Check(defaults)
  :ask([first, other]) = check.next(second(0)) else panic("each store is asked for a summary")
  check.give_up(first)
  expect check.answer(other, MemoryStore().run(other.query), second(0)) fails :not_needed
}

test "a request that has been answered can't be given up on" {
  var check = Check(defaults)
  request = requests_at(check, second(0))[0]
  check.answer(request, MemoryStore().run(request.query), second(0))
  saved = check.save()
  expect check.give_up(request) fails :not_needed
  expect check.save() == saved
}

test "whichever requests are given up on, nothing that's known changes and retries find it all" (
  seed: u64,
) {
  tables = every_kind_of_damage()
  var rng = random.new(seed), now = second(0)
  var check = Check(Options { ..defaults, row_limit: 1 + rng.below(8), fan_out: 2 + rng.below(3) })
  for _ in 0..300 {
    match check.next(now) {
      :ask(requests) => {
        request = requests[rng.below(requests.size)]
        if rng.below(8) > 0 {
          check.answer(request, tables.run(request.side, request.query), now)
          continue
        }

        before = check.report()
        check.give_up(request)
        check = Check.resume(check.save())
        expect check.report() == before
        expect check.give_up(request) fails :not_needed
      }
      :wait_until(due) => now = due
      :done => check.retry()
    }
  }

  _ = finish(edit check, (side, query) => tables.run(side, query))
  check.retry()
  report = finish(edit check, (side, query) => tables.run(side, query))
  expect report.altered() == ids(0, 3)
    and report.missing() == [id(3)]
    and report.extra() == [id(19)]
  expect report.undecided == [id(10)] and report.repeated == [id(10)] and report.caught_up == 0
  expect report.ranges(:unchecked).all(range => range.has(id(10)))
}
