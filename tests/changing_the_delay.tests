// Changes the delay of a check that has already begun. taking_back.tests has what that does to the
// rows that have been found wrong.

import copycheck { Check, Options, Query, Request }
import random
import ./bench { Bench, bench_of, with_3_altered }
import ./running { finish }
import ./tables { Table, Tables, every_kind_of_damage, ids, rows_named }
import /src/samples { id, just_past, noted, second }

fn Bench.expect_refusal_of(edit self, request: Request) {
  expect @check.answer(request, @reply_to(request), @now) fails :not_needed
}

test "a shorter delay brings the recheck forward" {
  var bench = with_3_altered(:waiting, Options { delay: 60s })
  bench.set_delay_at(2, 5s)
  bench.expect_a_wait_until(just_past(5))
  report = bench.finish()
  expect report.altered() == [id(3)] and bench.now == just_past(5)

  var unchanged = with_3_altered(:started, Options { delay: 5s })
  expect unchanged.finish() == report and unchanged.answered == bench.answered
}

test "a longer delay puts the recheck off, until a slow write has arrived" {
  var bench = with_3_altered(:waiting, Options { delay: 5s })
  bench.set_delay_at(2, 60s)
  for seconds in [2, 6, 30, 60] {
    bench.now = second(seconds)
    bench.expect_a_wait_until(just_past(60))
  }

  bench.target.put(noted(3, "row 3"))
  report = bench.finish()
  expect report.status() is :matched and report.caught_up == 1
}

test "if the new delay has already passed, the recheck is due at once" {
  var bench = with_3_altered(:waiting, Options { delay: 60s })
  bench.set_delay_at(20, 5s)
  bench.answer_until_idle()
  expect bench.check.next(second(20)) is :done and bench.check.report().altered() == [id(3)]
}

test "a new delay survives a save, and the other options stay as they were" {
  var bench = with_3_altered(:waiting, Options { delay: 60s, row_limit: 4 })
  bench.check = Check.resume(bench.check.save())
  bench.check.set_delay(5s)
  bench.check = Check.resume(bench.check.save())
  expect bench.check.options == Options { delay: 5s, row_limit: 4 }
  bench.expect_a_wait_until(just_past(5))
}

test "changing the delay again and again uses up no recheck, and reads no matched range" {
  var bench = bench_of(100_000, altered: [90_000])
  bench.check = Check(Options { delay: 5s, max_rechecks: 1 })
  bench.answer_until_idle()
  for delay in [10s, 2s, 30s] { bench.set_delay_at(1, delay) }
  bench.expect_a_wait_until(just_past(30))

  bench.now = just_past(30)
  by_key = Query.rows_by_key(Set.of([id(90_000)]))
  expect bench.answer_until_idle() == [by_key, by_key]
  expect bench.check.next(bench.now) is :done and bench.check.report().altered() == [id(90_000)]
}

test "requests that were taken are still accepted, and so is a recheck's if the delay is the same" {
  var bench = with_3_altered(:started, Options { delay: 60s })
  taken = bench.requests()
  expect taken.size == 2
  bench.check.set_delay(5s)
  for request in taken { bench.answer(request) }
  bench.answer_until_idle()

  bench.now = just_past(5)
  recheck = bench.requests()[0]
  saved = bench.check.save()
  bench.check.set_delay(5s)
  expect bench.check.save() == saved
  bench.answer(recheck)
  expect bench.finish().altered() == [id(3)]
}

test "a range that was given up on stays so, and a retry uses the new delay" {
  var bench = with_3_altered(:waiting, Options { delay: 60s })
  bench.now = just_past(60)
  bench.check.give_up(bench.requests()[0])
  bench.check.set_delay(5s)
  expect bench.check.next(bench.now) is :done and bench.check.report().undecided == [id(3)]

  bench.check.retry()
  expect bench.finish().altered() == [id(3)] and bench.now == just_past(60)
}

test "a verification uses the new delay" {
  var bench = with_3_altered(:started, Options { delay: 60s })
  bench.finish()
  bench.check.set_delay(5s)
  bench.target.put(noted(3, "row 3", version: "2"))
  bench.target.put(noted(4, "row", version: "2"))
  bench.now = second(100)
  bench.check.verify_again()
  report = bench.finish()
  expect report.mended == [id(3)] and report.altered() == [id(4)] and bench.now == just_past(105)
}

test "the delay may be none at all, or as good as forever" {
  var bench = with_3_altered(:waiting, Options { delay: 5s, max_rechecks: 1 })
  forever = Duration.from_ms(Int.max_value())
  bench.check.set_delay(forever)
  expect bench.check.next(bench.now)
    == with_3_altered(:waiting, Options { delay: forever }).check.next(bench.now)
  bench.check.set_delay(0s)
  expect bench.finish().altered() == [id(3)] and bench.now == just_past(0)
}

// The recheck of a row that has caught up takes two reads by key and then two summaries.
fn rechecking_at(seconds: Int, replies: Int) -> Bench {
  var bench = with_3_altered(:waiting, Options { delay: 5s, max_rechecks: 1 })
  bench.target.put(noted(3, "row 3"))
  bench.now = second(seconds)
  for _ in 0..replies { bench.answer(bench.requests()[0]) }
  bench
}

test "a recheck that began too soon for the new delay starts again, and isn't used up" {
  var bench = rechecking_at(10, replies: each(0..4))
  taken = bench.requests()
  bench.set_delay_at(10, 60s)
  bench.check.set_delay(10s)
  bench.expect_a_wait_until(just_past(10))
  for request in taken { bench.expect_refusal_of(request) }
  expect bench.finish().status() is :matched
}

test "a recheck that began late enough for the new delay carries on" {
  var bench = rechecking_at(10, replies: each(1..4))
  taken = bench.requests()
  bench.check.set_delay(each(0s, 10s - 1us))
  expect bench.requests() == taken
}

test "a row that keeps changing gets just its rechecks, wherever the delay is changed" {
  var bench = with_3_altered(:waiting, Options { delay: 5s, max_rechecks: 2 })
  interrupted_after = each(0..6)
  for round in 1..=2 {
    bench.source.put(noted(3, "write {round}", version: "{round + 1}"))
    bench.now += 10s
    for _ in 0..interrupted_after { bench.answer(bench.requests()[0]) }
    bench.check.set_delay(60s)
    bench.check.set_delay(5s)
    expect bench.answer_until_idle().size == 6
  }

  expect bench.check.next(bench.now) is :done and bench.check.report().undecided == [id(3)]
}

test "a slow reply to one recheck can't be used for the next, though both fall due at one time" {
  var bench = with_3_altered(:waiting, Options { delay: 60s })
  bench.now = second(100)
  slow = bench.requests()[0]

  // The clock is set back, and another worker's reading sees a new write.
  bench.set_delay_at(10, 5s)
  bench.source.put(noted(3, "in transit", version: "2"))
  bench.answer_until_idle()
  bench.check.set_delay(50s)
  bench.expect_a_wait_until(just_past(60))
  bench.expect_refusal_of(slow)
}

test "a key with many copies waits for the new delay too, and still isn't asked for by key" {
  rows = rows_named("right", 0, 10)
  var bench = Tables {
    source: Table { rows },
    target: Table { rows: rows + List.filled(300, rows[9]) },
  }.bench(Options { delay: 5s, max_rechecks: 1 })

  bench.answer_until_idle()
  bench.now = second(6)
  for _ in 0..each(0..4) { bench.answer(bench.requests()[0]) }

  for seconds in [60, 2, 30] {
    bench.set_delay_at(0, seconds * 1s)
    bench.expect_a_wait_until(just_past(seconds))
  }

  bench.target = bench.source
  report = bench.finish()
  expect bench.answered.all(((_, query)) => query is not :rows_by_key(_))
  expect report.status() is :matched and report.caught_up == 1
}

test "on stores at rest, a check ends as if it had started with its last delay" (seed: u64) {
  tables = every_kind_of_damage()
  var rng = random.new(seed), now = second(0)
  var check = Check(Options {
    delay: 5s,
    row_limit: 1 + rng.below(8),
    fan_out: 2 + rng.below(3),
    max_rechecks: 1 + rng.below(2),
  })

  for _ in 0..rng.below(400) {
    step = check.next(now)
    if rng.below(8) == 0 or step is :done {
      before = check.report()
      delay = rng.below(60) * 1s
      check.set_delay(delay)
      check = Check.resume(check.save())
      expect check.report().ranges(:matched) == before.ranges(:matched)
      expect check.report().findings
        == before.findings.filter(finding => finding.confirmed - finding.first_seen > delay)
    } else if step is :ask(requests) {
      request = requests[rng.below(requests.size)]
      expect ids(0, 20)
        .all(key => not request.query.covers(key) or check.status_of(key) is not :matched)
      check.answer(request, tables.run(request.side, request.query), now)
    } else if step is :wait_until(due) {
      now = due
    }
  }

  report = finish(edit check, (side, query) => tables.run(side, query))
  expected = tables.report(check.options)
  expect report.undecided == expected.undecided
  expect "{report}" == "{expected}"
}
