// Checks targets that have no rows in a range, while the source's rows come and go.

import copycheck { Check, KeyRange, MemoryStore, Options, Request }
import random
import ./bench { Bench, bench_of }
import ./running { answer_until_idle, finish }
import ./tables { Table, Tables, ids, rows_named }
import /src/samples { id, noted, second }

// A source that always has 1,000 rows. Every 30 ms it loses its lowest key and gains the next one.
fn queue_at(now: Moment) -> MemoryStore {
  lowest = now.ms().floor_div(30)
  var store = MemoryStore()
  for number in lowest..lowest + 1000 { store.put(noted(number, "row {number}")) }
  store
}

// Checks that source, against a target that's this far behind or else always empty.
fn queue_checked(lag: Duration?) -> Bench {
  var bench = bench_of(0, options: Options { delay: 60s })
  loop {
    bench.source = queue_at(bench.now)
    if lag is some(behind) { bench.target = queue_at(bench.now - behind) }
    bench.answer_until_idle()
    :wait_until(due) = bench.check.next(bench.now) else return bench
    bench.now = due
  }
}

test "a target that gets none of a source's short-lived rows is unchecked, after its usual rechecks" {
  bench = queue_checked(lag: none)
  report = bench.check.report()
  expect report.status() is :unchecked and report.findings.is_empty()
  expect bench.now == second(300) + 5us
}

test "a target that's only a little behind on them matches at the first recheck" {
  bench = queue_checked(lag: 3s)
  expect bench.check.report().status() is :matched and bench.now == second(60) + 1us
}

// The target is empty. The source had just 3 when it was first read, and now has just 4.
fn with_3_replaced_by_4(options: Options) -> Bench {
  var bench = Bench { ..bench_of(0), check: Check(options) }
  bench.source.put(noted(3, "row 3"))
  bench.answer_until_idle()
  bench.source.remove(id(3))
  bench.source.put(noted(4, "row 4"))
  bench.now += options.delay + 1us
  bench
}

test "a row that a recheck finds in the source, and not in an empty target, gets the delay" {
  var bench = with_3_replaced_by_4(Options { delay: 5s })
  bench.answer_until_idle()
  expect bench.check.report().undecided == [id(4)]

  arrives = each(true, false)
  if arrives { bench.target.put(noted(4, "row 4")) }
  report = bench.finish()
  expect bench.now == second(10) + 2us
  expect if arrives { report.status() is :matched } else { report.missing() == [id(4)] }
}

test "the last recheck leaves such a row undecided, until a retry" {
  var bench = with_3_replaced_by_4(Options { delay: 5s, max_rechecks: 1 })
  expect bench.finish().undecided == [id(4)] and bench.now == second(5) + 1us

  bench.check.retry()
  expect bench.finish().missing() == [id(4)] and bench.now == second(10) + 2us
}

test "the rows stay under suspicion if just one of them arrives before they're read" {
  var bench = with_3_replaced_by_4(Options { delay: 5s, row_limit: each(2, 256) })
  for number in 0..3 { bench.source.put(noted(number, "row {number}")) }
  for _ in 0..4 { bench.answer(bench.requests()[0]) }
  bench.target.put(noted(0, "row 0"))
  expect bench.finish().missing() == [id(1), id(2), id(4)]
}

test "a recheck that finds any row in the target judges just the rows that differed" {
  var bench = with_3_replaced_by_4(Options { delay: 5s })
  bench.target.put(noted(2, "row 2"))
  expect bench.finish().status() is :matched and bench.now == second(5) + 1us
}

test "rows that are already in doubt keep their readings, though the range is split" {
  var bench = bench_of(0, options: Options { delay: 5s, row_limit: each(4, 256) })
  for number in [0, 10, 20] { bench.source.put(noted(number, "row")) }
  bench.answer_until_idle()
  bench.source.remove(id(0))
  for number in 1..10 { bench.source.put(noted(number, "row")) }
  report = bench.finish()
  expect report.missing() == ids(1, 11) + [id(20)] and report.caught_up == 1
  expect report.findings.filter(finding => finding.first_seen == second(0)).size == 2
}

test "a key with many copies that such a recheck finds isn't asked for by key, or doubted twice" {
  rows = rows_named("right", 0, 3)
  var tables = Tables { source: Table { rows: rows[..2] }, target: Table { rows: [] } }
  var check = Check(Options { delay: 5s })
  answer_until_idle(edit check, (side, query) => tables.run(side, query))

  // The recheck by key finds 1 missing, and its survey then finds the copies.
  crowded = each(1, 2)
  report = finish(edit check, (side, query) => {
    expect not (query is :rows_by_key(keys) and keys.has(id(2)))
    copies = if query is :rows_by_key(_) { 0 } else { 300 }
    tables.source.rows = [rows[1]] + List.filled(copies, rows[crowded])
    tables.run(side, query)
  })

  expect report.missing() == [id(1)] and report.undecided == report.repeated
  expect report.repeated == ids(2, crowded + 1)
}

test "a longer delay doesn't ask for too many keys, though several rechecks each found wrong rows" {
  var bench = bench_of(0, options: Options { delay: 5s, row_limit: 2 })

  // Each even row lasts until it has been found missing, and each odd one doesn't.
  for round in 0..5 {
    bench.source = MemoryStore()
    for number in [2 * round, 2 * round + 1] { bench.source.put(noted(number, "row")) }
    bench.answer_until_idle()
    bench.now += 6s
    bench.source.remove(id(2 * round + 1))
    for _ in 0..2 { bench.answer(bench.requests()[0]) }
  }

  expect bench.check.report().missing().size == 5
  bench.check.set_delay(60s)
  report = bench.finish()
  expect bench.answered.all(((_, query)) => not (query is :rows_by_key(keys) and keys.size > 4))
  expect report.missing() == [id(8)] and report.undecided.is_empty()
}

test "a mended row stops being mended if a recheck finds that the target has lost all of its rows" {
  var bench = bench_of(10, altered: [3, 7], options: Options { delay: 5s })
  bench.finish()
  bench.target.put(noted(3, "row 3", version: "2"))
  bench.target.put(noted(7, "row", version: "2"))
  bench.now = second(100)
  early = bench.verify()
  expect early.mended == [id(3)] and early.undecided == [id(7)]

  bench.target = MemoryStore()
  report = bench.finish()
  expect report.missing() == ids(0, 10) and report.mended.is_empty() and report.caught_up == 0
  expect bench.now == second(110) + 2us
}

const key_count = 16

fn count_in(store: MemoryStore, range: KeyRange) -> Size {
  :summary(summary) = store.run(:summary(range)) else panic("a summary was asked for")
  summary.count
}

// Answers a request, and the other store's if it's then asked the same. Returns the range that they
// were both asked about, if there is one.
fn Bench.look(edit self, request: Request) -> KeyRange? {
  @answer(request)
  :ask(requests) = @check.next(@now) else return none
  @answer(
    try requests.first_where(other => other.query == request.query and not other.repeats(request))
  )
  if request.query is :summary(range) | :rows(range, _) { range } else { none }
}

// The source loses and gains rows. The target may copy some of that, or lose all that it has.
fn churn(edit bench: Bench, edit rng: random.Rng, copies_in_four: Int) {
  if rng.below(8) == 0 { bench.target = MemoryStore() }
  for number in 0..key_count {
    if rng.below(3) == 0 { bench.source.remove(id(number)) }
    if rng.below(4) == 0 {
      bench.source.put(noted(number, "row", version: "{bench.now}"))
    }

    if rng.below(4) >= copies_in_four { continue }
    if bench.source.get(id(number)) is some(row) {
      bench.target.put(row)
    } else {
      bench.target.remove(id(number))
    }
  }
}

test "no key is matched if the last look at its range found rows in the source and none in the target" (
  seed: u64,
) {
  var rng = random.new(seed), bench = bench_of(0), in_empty_range = Set<Int>()
  copies_in_four = rng.below(4)
  bench.check = Check(Options {
    delay: 5s,
    row_limit: 1 + rng.below(8),
    fan_out: 2 + rng.below(3),
    max_rechecks: 1 + rng.below(4),
    max_depth: 1 + rng.below(4),
  })

  churn(edit bench, edit rng, copies_in_four)
  for _ in 0..200 {
    match (rng.below(40), bench.check.next(bench.now)) {
      (0, _) => bench.check.verify_again()
      (1, _) => bench.check.set_delay(rng.below(20) * 1s)
      (2, _) => bench.check = Check.resume(bench.check.save())
      (3, :ask(requests)) => bench.check.give_up(requests[0])
      (4..=7, _) => churn(edit bench, edit rng, copies_in_four)
      (_, :ask(requests)) => if bench.look(requests[rng.below(requests.size)]) is some(range) {
        is_empty = count_in(bench.source, range) > 0 and count_in(bench.target, range) == 0
        for number in 0..key_count {
          if not range.has(id(number)) { continue }
          if is_empty { in_empty_range.add(number) } else { in_empty_range.swap_remove(number) }
        }
      }
      (_, :wait_until(due)) => {
        bench.now = due
        churn(edit bench, edit rng, copies_in_four)
      }
      (_, :done) => bench.check.retry()
    }

    expect in_empty_range.all(number => bench.check.status_of(id(number)) is not :matched)
  }
}
