// Makes the delay longer once rows have been found wrong, so that their findings are taken back.

import copycheck { Check, Options, Query, Reply, Report, Row, RowKey, Side }
import random
import ./bench { Bench, bench_of, with_3_altered }
import ./running { run_to_end, take_turn }
import ./tables { Table, Tables, first_page, ids, rows_named, run_on }
import /src/samples { id, just_past, noted, second }

test "a row that was called wrong too soon for the new delay is undecided, and out of the plan" {
  var bench = with_3_altered(:done, Options { delay: 5s, max_rechecks: 1 })
  bench.set_delay_at(10, 60s)
  bench.check = Check.resume(bench.check.save())
  early = bench.check.report()
  expect early.status() is :unchecked and early.undecided == [id(3)]
  expect early.repair_plan(0).is_empty()
  bench.expect_a_wait_until(just_past(60))

  if each(true, false) {
    bench.target.put(noted(3, "row 3"))
    report = bench.finish()
    expect report.status() is :matched and report.caught_up == 1 and report.mended.is_empty()
  } else {
    expect bench.finish().altered() == [id(3)] and bench.now == just_past(60)
  }
}

test "a row stays wrong just if its readings were more than the new delay apart" {
  var bench = with_3_altered(:waiting, Options { delay: 5s })
  bench.now = second(20)
  before = bench.finish()
  bench.check.set_delay(20s - 1us)
  expect bench.check.next(bench.now) is :done and bench.check.report() == before

  bench.check.set_delay(20s)
  expect bench.check.report().undecided == [id(3)]
  bench.expect_a_wait_until(just_past(20))
}

test "setting the delay straight back doesn't make the row wrong again without a recheck" {
  var bench = with_3_altered(:done).at(10)
  bench.check.set_delay(60s)
  bench.check.set_delay(5s)
  early = bench.check.report()
  expect early.undecided == [id(3)] and early.repair_plan(0).is_empty()

  expect bench.answer_until_idle().size == 2
  expect bench.check.next(second(10)) is :done and bench.check.report().altered() == [id(3)]
}

test "a row that's under suspicion again has all of its rechecks" {
  var bench = with_3_altered(:done, Options { delay: 5s, max_rechecks: 2 })
  bench.check.set_delay(60s)
  bench.target.put(noted(3, "row", version: "2"))
  expect bench.finish().altered() == [id(3)] and bench.now == just_past(120) + 1us
}

// At 6 s, 3 is found wrong, and 2 and 7 have changed. Their next recheck is due by 12 s.
fn partly_judged() -> Bench {
  var bench = bench_of(10, altered: [2, 3, 7], options: Options { delay: 5s })
  bench.answer_until_idle()
  for number in [2, 7] { bench.target.put(noted(number, "row", version: "2")) }
  bench.now = second(6)
  bench.answer_until_idle()
  bench.now = second(12)
  expect bench.check.report().altered() == [id(3)]
  bench
}

test "a row that's under suspicion again joins its neighbors' recheck, though that had begun" {
  var bench = partly_judged()
  bench.now = second(100)
  bench.answer(bench.requests()[0])
  bench.check.set_delay(60s)
  keys = [id(2), id(3), id(7)]
  expect bench.check.report().undecided == keys
  expect bench.answer_until_idle() == List.filled(2, Query.rows_by_key(Set.of(keys)))
  expect bench.check.report().altered() == keys
}

test "a range that was given up on stays so, though its wrong row is undecided again" {
  var bench = partly_judged()
  bench.check.give_up(bench.requests()[0])
  bench.check.set_delay(60s)
  expect bench.check.next(second(100)) is :done
  expect bench.check.report().undecided == [id(2), id(3), id(7)]

  bench.check.retry()
  expect bench.finish().altered() == [id(2), id(3), id(7)] and bench.now == just_past(66)
}

test "a verification carries on, though a longer delay leaves its range with no wrong row" {
  var bench = with_3_altered(:done, Options { delay: 5s })
  bench.target.put(noted(3, "row 3", version: "2"))
  bench.target.put(noted(4, "row", version: "2"))
  bench.now = second(100)
  bench.check.verify_again()
  for _ in 0..each(0..4) { bench.answer(bench.requests()[0]) }
  taken = bench.requests()
  bench.check.set_delay(60s)
  expect bench.check.report().undecided == [id(3)] and bench.requests() == taken

  report = bench.finish()
  expect report.mended == [id(3)] and report.altered() == [id(4)] and report.caught_up == 0
  expect bench.now == just_past(160)
}

// Sets the delay to 60 s and verifies again, in one order or the other, with a save between them.
fn lengthen_and_verify(edit check: Check, is_delay_first: Bool) {
  if is_delay_first { check.set_delay(60s) } else { check.verify_again() }
  check = Check.resume(check.save())
  if is_delay_first { check.verify_again() } else { check.set_delay(60s) }
}

test "a careless repair is found out, though the delay is made longer too" {
  var bench = with_3_altered(:done).at(100)
  bench.target.put(noted(3, "row 3", version: "2"))
  bench.target.put(noted(4, "row", version: "2"))
  lengthen_and_verify(edit bench.check, is_delay_first: each(true, false))
  report = bench.finish()
  expect report.mended == [id(3)] and report.altered() == [id(4)] and report.caught_up == 0
  expect bench.now == just_past(160)
}

test "a verification takes up a row that was taken back, until a recheck has judged it" {
  var bench = with_3_altered(:done).at(100)
  bench.target.put(noted(3, "row", version: "2"))
  bench.check.set_delay(60s)
  replies = each(0..=6)
  for _ in 0..replies { bench.answer(bench.requests()[0]) }
  saved = bench.check.save()
  bench.check.verify_again()
  expect (bench.check.save() == saved) == (replies == 6)
}

test "a row that a verification finds just as it was waits from its first reading" {
  (seconds, due) = each((100, second(100)), (20, just_past(60)))
  var bench = with_3_altered(:done).at(seconds)
  lengthen_and_verify(edit bench.check, is_delay_first: each(true, false))
  expect bench.finish().altered() == [id(3)] and bench.now == due
}

test "it's wrong again at once if that's over, though a neighbor has a whole delay to wait" {
  var bench = with_3_altered(:done).at(100)
  bench.target.put(noted(4, "row", version: "2"))
  lengthen_and_verify(edit bench.check, is_delay_first: each(true, false))
  bench.answer_until_idle()
  expect bench.check.report().altered() == [id(3)] and bench.check.report().undecided == [id(4)]
}

test "if it differs in another way, even by a version, it gets the whole delay" {
  var bench = with_3_altered(:done).at(100)
  bench.target.put(noted(3, "row", version: "2"))
  lengthen_and_verify(edit bench.check, is_delay_first: each(true, false))
  expect bench.finish().altered() == [id(3)] and bench.now == just_past(160)
}

// Both stores have 0 to 9. The target has 3 altered, and holds 7 twice.
fn with_a_repeated_key() -> Bench<Table> {
  rows = rows_named("right", 0, 10)
  Tables {
    source: Table { rows },
    target: Table { rows: rows[..3] + rows_named("wrong", 3, 4) + rows[4..8] + rows[7..] },
  }.bench(Options { delay: 5s })
}

test "a wrong row beside a repeated key is rechecked, though the check had stopped there" {
  var bench = with_a_repeated_key()
  before = bench.finish()
  expect before.altered() == [id(3)] and before.undecided == [id(7)]

  bench.check = Check.resume(bench.check.save())
  bench.now = second(100)
  bench.check.set_delay(60s)
  bench.answer_until_idle()
  expect bench.check.report().altered() == [id(3)]
  report = bench.finish()
  expect report.status() is :mismatched and report.undecided == [id(7)]
  expect report.repair_plan(0).size == 1
}

test "if the caller gave up there, it waits for a retry or a verification" {
  var bench = with_a_repeated_key()
  bench.answer_until_idle()
  bench.now = just_past(5)
  while bench.check.report().altered().is_empty() {
    [request] = bench.requests() else panic("just the recheck is due")
    bench.answer(request)
  }

  bench.now = second(6)
  [next] = bench.requests() else panic("7 is to be read again")
  bench.check.give_up(next)
  bench.check = Check.resume(bench.check.save())
  bench.now = second(100)
  bench.check.set_delay(60s)
  expect bench.check.next(bench.now) is :done and bench.check.report().undecided == [id(3), id(7)]

  if each(true, false) { bench.check.retry() } else { bench.check.verify_again() }
  bench.answer_until_idle()
  expect bench.check.report().altered() == [id(3)]
}

// Row 199 gets a new value every second, which arrives 30 s late.
fn run_with_a_busy_row(edit bench: Bench) -> ignorable Report {
  loop {
    written = bench.now.seconds()
    bench.source.put(noted(199, "{written}", version: "{written}"))
    bench.target.put(noted(199, "{written - 30}", version: "{written - 30}"))
    bench.answer_until_idle()
    :wait_until(due) = bench.check.next(bench.now) else return bench.check.report()
    bench.now = due
  }
}

test "wrong rows beside a busy one are rechecked, though the check had stopped there" {
  altered = List.filled_by(150, number => number)
  var bench = bench_of(200, altered, options: Options { delay: 5s })
  expect run_with_a_busy_row(edit bench).altered() == ids(0, 150)

  bench.now = second(99)
  bench.check.set_delay(60s)
  report = run_with_a_busy_row(edit bench)
  expect report.altered() == ids(0, 150) and report.undecided == [id(199)]
  expect report.findings.all(finding => finding.confirmed == second(99))
}

test "a wrong row is rechecked when it's due, though its range has grown too large to verify" {
  var bench = with_3_altered(:done, Options { delay: 5s, max_depth: 0 })
  for number in 10..300 { bench.source.put(noted(number, "row")) }
  bench.check.verify_again()
  if each(true, false) { bench.finish() }
  bench.check.set_delay(each(60s, 90s))
  bench.answer_until_idle()
  bench.check.set_delay(60s)
  expect bench.finish().altered() == [id(3)] and bench.now == just_past(60)

  // The verification is still to be finished.
  for number in 10..300 { bench.source.remove(id(number)) }
  bench.target.put(noted(4, "row", version: "2"))
  bench.check.retry()
  expect bench.finish().altered() == [id(3), id(4)]
}

const key_count = 12

// `rows` has the target's rows for each key, and `page` is the most that it returns.
type Stores { rows: List<List<Row>>, page: Size = key_count }

// A check of those stores, which is stopped at some point.
type World { rng: random.Rng, check: Check, stores: Stores, now: Moment }

// The source has one right row for each key. The target may have none, a wrong one or several.
fn draw_rows(edit rng: random.Rng, number: Int) -> List<Row> {
  match rng.below(12) {
    0 => []
    1..=3 => [noted(number, "wrong", version: "{rng.below(2)}")]
    4 => List.filled(2 + rng.below(6), noted(number, "right"))
    else => [noted(number, "right")]
  }
}

fn World.new(seed: u64, may_give_up: Bool = true) -> World {
  var rng = random.new(seed)
  check = Check(Options {
    delay: 5s,
    row_limit: 1 + rng.below(12),
    fan_out: 2 + rng.below(3),
    max_rechecks: 1 + rng.below(3),
    max_depth: if rng.below(2) == 0 { rng.below(4) } else { 64 },
  })

  rows = List.filled_by(key_count, number => draw_rows(edit rng, number))
  var world = World { rng, check, stores: Stores { rows }, now: second(0) }
  for _ in 0..world.rng.below(300) {
    match (world.rng.below(60), world.check.next(world.now)) {
      (0, _) => world.check.verify_again()
      (1, _) => world.check.retry()
      (2, _) => world.check.set_delay(world.rng.below(10) * 1s)
      (3, _) => world.change_target()
      (4, :ask(requests)) if may_give_up => world.check.give_up(requests[0])
      else => _ = world.step()
    }
  }

  world.now += world.rng.below(100) * 1s
  world
}

// Repairs some rows and damages others. The target may also begin to return short pages.
fn World.change_target(edit self) {
  for number in 0..key_count {
    if @rng.below(4) == 0 { @stores.rows[number] = draw_rows(edit @rng, number) }
  }

  @stores.page = if @rng.below(2) == 0 { 1 + @rng.below(3) } else { key_count }
}

fn Stores.run(self, side: Side, query: Query) -> Reply {
  if side is :target {
    return first_page(run_on(@rows.flat_map(rows => rows), query), @page)
  }

  run_on(List.filled_by(key_count, number => noted(number, "right")), query)
}

// Answers a request or waits for one. Returns false if the check is done.
fn World.step(edit self) -> Bool {
  take_turn(edit @check, edit @now, (side, query) => @stores.run(side, query))
}

fn World.finish(edit self) -> Report {
  run_to_end(edit @check, edit @now, (side, query) => @stores.run(side, query))
}

fn wrong_keys(report: Report) -> List<RowKey> { report.findings.map(finding => finding.key) }

test "a longer delay and a verification lead to one report in either order, whatever came before" (
  seed: u64,
) {
  var world = World(seed)
  before = world.check.report()
  world.change_target()
  var other = copy world
  lengthen_and_verify(edit world.check, is_delay_first: true)
  lengthen_and_verify(edit other.check, is_delay_first: false)
  report = world.finish()
  expect other.finish() == report and other.now == world.now

  // No damage in a range that had a wrong row is matched, and no wrong row is forgotten.
  for number, rows in world.stores.rows {
    if rows != [noted(number, "right")]
        and before.ranges(:mismatched).any(range => range.has(id(number))) {
      expect world.check.status_of(id(number)) is not :matched
    }
  }

  expect wrong_keys(before).all(key => {
    report.mended.has(key) or report.undecided.has(key) or wrong_keys(report).has(key)
  })
}

test "a wrong row that doesn't change keeps its first reading, whatever calls follow" (seed: u64) {
  var world = World(seed)
  unchanged = world.check.report().findings.filter(finding => {
    world.stores.run(:target, :rows_by_key(Set.of([finding.key])))
      == :rows([finding.target].filter_map(row => row))
  })

  for _ in 0..100 {
    match world.rng.below(12) {
      0 => world.check.verify_again()
      1 => world.check.set_delay(world.rng.below(200) * 1s)
      2 => world.now += 10s
      else => _ = world.step()
    }

    findings = world.check.report().findings
    expect unchanged.all(
      was => findings.all(now => now.key != was.key or now.first_seen == was.first_seen)
    )
  }
}

test "unless the caller gives up, each row that's taken back is read again before the check is done" (
  seed: u64,
) {
  var world = World(seed, may_give_up: false)
  if world.rng.below(2) == 0 {
    world.change_target()
    world.check.verify_again()
    for _ in 0..world.rng.below(100) { _ = world.step() }
  }

  var unread = wrong_keys(world.check.report())
  world.check.set_delay(1h)
  expect world.check.report().findings.is_empty()
  if world.rng.below(4) == 0 { world.check.verify_again() }
  world.check = Check.resume(world.check.save())
  loop {
    if world.check.next(world.now, limit: 1) is :ask([request])
        and request.side is :source
        and request.query is :rows(_, _) | :rows_by_key(_) {
      unread.retain(key => not request.query.covers(key))
    }

    if not world.step() { break }
  }

  // Summaries are enough to show that a row agrees, or that it has too many copies to read.
  report = world.check.report()
  expect unread.all(key => world.check.status_of(key) is :matched or report.repeated.has(key))
}
