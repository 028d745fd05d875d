// Repairs the target, and verifies it again.

import copycheck { Check, Report, TooManyDeletes }
import ./bench { Bench, apply_plan, bench_of }
import ./tables { Table, rows_named }
import /src/samples { id, noted, second }

fn Bench.expect_a_whole_delay(self) { expect @check.next(@now) == :wait_until(@now + 1s + 1us) }

test "repaired rows stay wrong after a retry, and are mended after verifying again" {
  var bench = bench_of(10, altered: [5])
  bench.target.remove(id(2))
  bench.target.put(noted(12, "row 12"))
  before = bench.finish()
  expect before.repair_plan(0) fails TooManyDeletes { deletes: 1, .. }

  plan = before.repair_plan(1)
  expect plan == [
    :delete(noted(12, "row 12")),
    :update(noted(5, "row"), Map.of_pairs([("name", :text("row 5"))])),
    :insert(noted(2, "row 2")),
  ]

  for repair in plan { expect bench.target.apply(repair) }
  for repair in plan { expect not bench.target.apply(repair) }
  bench.check.retry()
  expect bench.finish() == before

  bench.check.verify_again()
  expect bench.check.report() == before
  report = bench.finish()
  expect report.status() is :matched and report.caught_up == 0 and report.repair_plan(0).is_empty()
  expect "{report}".contains("\ncaught up: 0\nmended: 3 (2, 5, 12)\nundecided: 0\n")
}

test "a row that's written after the plan is made isn't repaired, and is judged afresh" {
  var bench = bench_of(10, altered: [3, 4, 6])
  plan = bench.finish().repair_plan(0)
  written = noted(3, "new", version: "2")
  bench.source.put(written)
  bench.target.put(written)
  bench.target.put(noted(6, "row", version: "2"))
  expect plan.map(repair => bench.target.apply(repair)) == [false, true, false]
  expect bench.target.get(id(3)) == written

  early = bench.verify()
  expect early.undecided == [id(6)] and early.findings.is_empty()
  expect early.mended == [id(3), id(4)]
  bench.expect_a_whole_delay()
  report = bench.finish()
  expect report.altered() == [id(6)] and report.undecided.is_empty()
  expect report.mended == [id(3), id(4)]
}

test "verifying again takes no wait for a row that's as it was, and leaves matched ranges alone" {
  var bench = bench_of(100_000, altered: [500, 90_000])
  before = bench.finish()
  expect bench.target.apply(before.repair_plan(0)[0])

  bench.check.verify_again()
  queries = bench.answer_until_idle()
  expect bench.check.next(bench.now) is :done
  mismatched = before.ranges(:mismatched)
  expect queries.all(query => query is :summary(range) | :rows(range, _) and mismatched.has(range))
  expect bench.check.status_of(id(500)) is :matched and bench.check.report().mended == [id(500)]
  expect bench.check.report().findings == before.findings[1..]

  apply_plan(edit bench)
  bench.check.verify_again()
  expect bench.answer_until_idle().all(query => query is :summary(_))
  report = bench.check.report()
  expect report.status() is :matched and report.mended == [id(500), id(90_000)]
}

test "a careless repair that repeats a key and alters its neighbor is found out" {
  rows = List.filled_by(10, number => noted(number, "row {number}"))
  var bench = Bench { source: Table { rows }, target: Table { rows: rows[..3] + rows[4..] } }
  bench.finish()
  bench.target.rows = rows[..4] + [rows[3], noted(4, "row")] + rows[5..]

  early = bench.verify()
  expect early.undecided == [id(3), id(4)] and early.findings.is_empty()
  bench.expect_a_whole_delay()

  report = bench.finish()
  expect report.repeated == [id(3)] and report.undecided == [id(3)] and report.mended.is_empty()
  expect report.repair_plan(0)
    == [:update(noted(4, "row"), Map.of_pairs([("name", :text("row 4"))]))]
}

test "a repair from a source that has since changed takes a second round" {
  var bench = bench_of(10)
  bench.target.remove(id(3))
  bench.finish()
  bench.source.put(noted(3, "new", version: "2"))
  apply_plan(edit bench)

  early = bench.verify()
  expect early.undecided == [id(3)] and early.repair_plan(0).is_empty()
  bench.expect_a_whole_delay()
  expect bench.finish().altered() == [id(3)]

  apply_plan(edit bench)
  report = bench.verify()
  expect report.status() is :matched and report.mended == [id(3)]
}

test "a verification that's given up on leaves its row wrong, until a retry finishes it" {
  var bench = bench_of(10, altered: [3])
  before = bench.finish()
  apply_plan(edit bench)
  bench.check.verify_again()
  bench.check.give_up(bench.requests()[0])
  expect bench.check.next(bench.now) is :done and bench.check.report() == before

  bench.check = Check.resume(bench.check.save())
  if each(true, false) { bench.check.retry() } else { bench.check.verify_again() }
  report = bench.finish()
  expect report.status() is :matched and report.mended == [id(3)]
  expect Check.resume(bench.check.save()).report() == report
}

test "verifying again refuses the replies to an earlier verification" {
  var bench = bench_of(10, altered: [3])
  bench.finish()
  bench.check.verify_again()
  taken = bench.requests().map(request => (request, bench.reply_to(request)))
  apply_plan(edit bench)
  bench.check.verify_again()
  for (request, reply) in taken {
    expect bench.check.answer(request, reply, bench.now) fails :not_needed
    expect bench.check.give_up(request) fails :not_needed
  }

  report = bench.finish()
  expect report.status() is :matched and report.mended == [id(3)]
}

test "a summary from before a verification isn't compared with one from after it" {
  var bench = bench_of(10, altered: [3])
  bench.finish()
  bench.check.verify_again()
  request = bench.requests()[0]
  bench.check.answer(request, bench.reply_to(request), bench.now)
  apply_plan(edit bench)
  bench.source.put(noted(3, "new", version: "2"))
  expect bench.verify().undecided == [id(3)]
}

test "verifying again leaves alone the work on a range that has no wrong row" {
  var bench = bench_of(10, altered: [3])
  bench.answer_until_idle()
  saved = bench.check.save()
  bench.check.verify_again()
  expect bench.check.save() == saved
}

test "a wrong row that now has too many copies to read is undecided, and its neighbors are judged" {
  rows = rows_named("right", 0, 10)
  extra = rows_named("extra", 20, 21)
  var bench = Bench {
    source: Table { rows: rows[..each(4, 10)] },
    target: Table { rows: rows[..3] + extra },
  }

  before = bench.finish()
  bench.target.rows = rows[..3] + List.filled(300, rows[3])
  bench.check.verify_again()
  report = bench.finish()
  expect report.repeated == [id(3)] and report.undecided == [id(3)]
  expect report.missing() == before.missing()[1..] and report.extra().is_empty()
  expect report.mended == [id(20)]
}

test "a row that was wrong and then catches up is mended, and only its neighbor has caught up" {
  var bench = bench_of(10, altered: [3, 7])
  bench.finish()
  writes = [noted(3, "new", version: "2"), noted(4, "new", version: "2")]
  for row in writes { bench.source.put(row) }
  expect bench.verify().undecided == [id(3), id(4)]

  for row in writes { bench.target.put(row) }
  is_all_well = each(true, false)
  if is_all_well { apply_plan(edit bench) }
  if each(true, false) { bench.check.verify_again() }
  report = bench.finish()
  expect report.mended.has(id(3)) and not report.mended.has(id(4)) and report.caught_up == 1
}

test "a mended row that's damaged again stops being mended, until it's repaired again" {
  var bench = bench_of(10, altered: [3, 7])
  expect bench.target.apply(bench.finish().repair_plan(0)[1])
  expect bench.verify().mended == [id(7)]

  bench.target.remove(id(7))
  early = bench.verify()
  expect early.mended.is_empty() and early.undecided == [id(7)]
  expect bench.finish().missing() == [id(7)]

  apply_plan(edit bench)
  report = bench.verify()
  expect report.mended == [id(3), id(7)] and report.caught_up == 0
}

test "a row that's already under suspicion gets a whole delay from the new reading" {
  var bench = bench_of(10, altered: [3, 7])
  bench.finish()
  bench.target.put(noted(7, "row", version: "2"))
  expect bench.verify().undecided == [id(7)]

  bench.now += 500ms
  report = bench.verify()
  expect report.altered() == [id(3)] and report.undecided == [id(7)]
  bench.expect_a_whole_delay()
}
