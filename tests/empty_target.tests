// Checks targets that have no rows in a range, while the source's rows come and go.

import copycheck { Check, MemoryStore, Options, Report }
import ./bench { Bench }
import /src/samples { id, noted, second }

// A source that always has 1,000 rows. Every 30 ms it loses its lowest key and gains the next one.
fn queue_at(now: Moment) -> MemoryStore {
  lowest = now.ms().floor_div(30)
  var store = MemoryStore()
  for number in lowest..lowest + 1000 { store.put(noted(number, "row {number}")) }
  store
}

// Checks that source, against a target that's this far behind or else always empty.
fn queue_checked(lag: Duration?) -> Bench {
  var bench = Bench { ..Bench(0), check: Check(Options { delay: 60s }) }
  loop {
    bench.source = queue_at(bench.now)
    if lag is some(behind) { bench.target = queue_at(bench.now - behind) }
    bench.answer_until_idle()
    :wait_until(due) = bench.check.next(bench.now) else return bench
    bench.now = due
  }
}

test "a target that gets none of a source's short-lived rows is unchecked, after its usual rechecks" {
  bench = queue_checked(lag: none)
  report = bench.check.report()
  expect report.status() is :unchecked and report.findings.is_empty()
  expect bench.now == second(300) + 5us
}

test "a target that's only a little behind on them matches at the first recheck" {
  bench = queue_checked(lag: 3s)
  expect bench.check.report().status() is :matched and bench.now == second(60) + 1us
}

// The target is empty. The source had just 3 when it was first read, and now has just 4.
fn waiting_with(options: Options) -> Bench {
  var bench = Bench { ..Bench(0), check: Check(options) }
  bench.source.put(noted(3, "row 3"))
  bench.answer_until_idle()
  bench.source.remove(id(3))
  bench.source.put(noted(4, "row 4"))
  bench.now += options.delay + 1us
  bench
}

test "a row that a recheck finds in the source, and not in an empty target, gets the delay" {
  var bench = waiting_with(Options { delay: 5s })
  bench.answer_until_idle()
  expect bench.check.report().undecided == [id(4)]

  arrives = each(true, false)
  if arrives { bench.target.put(noted(4, "row 4")) }
  report = bench.finish()
  expect bench.now == second(10) + 2us
  expect if arrives { report.status() is :matched } else { report.missing() == [id(4)] }
}
