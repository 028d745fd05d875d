// Makes the delay longer once rows have been found wrong, so that their findings are taken back.

import copycheck { Check, Options, Query, Reply, Report, Row, RowKey, Side }
import random
import ./bench { Bench }
import ./harness { first_page, run_on }
import /src/samples { id, noted, second }

// Both stores have 0 to 9, and the check has found 3 altered.
fn done_at(seconds: Int) -> Bench {
  var bench = Bench { ..Bench(10, altered: [3]), check: Check(Options { delay: 5s }) }
  expect bench.finish().altered() == [id(3)]
  bench.now = second(seconds)
  bench
}

// Sets the delay to 60 s and verifies again, in one order or the other, with a save between them.
fn lengthen_and_verify(edit check: Check, is_delay_first: Bool) {
  if is_delay_first { check.set_delay(60s) } else { check.verify_again() }
  check = Check.resume(check.save())
  if is_delay_first { check.verify_again() } else { check.set_delay(60s) }
}

test "a careless repair is found out, though the delay is made longer too" {
  var bench = done_at(100)
  bench.target.put(noted(3, "row 3", version: "2"))
  bench.target.put(noted(4, "row", version: "2"))
  lengthen_and_verify(edit bench.check, is_delay_first: each(true, false))
  report = bench.finish()
  expect report.mended == [id(3)] and report.altered() == [id(4)] and report.caught_up == 0
  expect bench.now == second(160) + 1us
}

test "a verification takes up a row that was taken back, until a recheck has judged it" {
  var bench = done_at(100)
  bench.target.put(noted(3, "row", version: "2"))
  bench.check.set_delay(60s)
  replies = each(0..=6)
  for _ in 0..replies { bench.answer(bench.requests()[0]) }
  saved = bench.check.save()
  bench.check.verify_again()
  expect (bench.check.save() == saved) == (replies == 6)
}

test "a row that a verification finds just as it was waits from its first reading" {
  (seconds, due) = each((100, second(100)), (20, second(60) + 1us))
  var bench = done_at(seconds)
  lengthen_and_verify(edit bench.check, is_delay_first: each(true, false))
  expect bench.finish().altered() == [id(3)] and bench.now == due
}

test "it's wrong again at once if that's over, though a neighbor has a whole delay to wait" {
  var bench = done_at(100)
  bench.target.put(noted(4, "row", version: "2"))
  lengthen_and_verify(edit bench.check, is_delay_first: each(true, false))
  bench.answer_until_idle()
  expect bench.check.report().altered() == [id(3)] and bench.check.report().undecided == [id(4)]
}

test "if it differs in another way, even by a version, it gets the whole delay" {
  var bench = done_at(100)
  bench.target.put(noted(3, "row", version: "2"))
  lengthen_and_verify(edit bench.check, is_delay_first: each(true, false))
  expect bench.finish().altered() == [id(3)] and bench.now == second(160) + 1us
}

const key_count = 12

// A check of two tables, which is stopped at some point. `rows` has the target's rows for each key.
type World { rng: random.Rng, check: Check, rows: List<List<Row>>, page: Size, now: Moment }

// The source has one right row for each key. The target may have none, a wrong one or several.
fn draw_rows(edit rng: random.Rng, number: Int) -> List<Row> {
  match rng.below(12) {
    0 => []
    1..=3 => [noted(number, "wrong", version: "{rng.below(2)}")]
    4 => List.filled(2 + rng.below(6), noted(number, "right"))
    else => [noted(number, "right")]
  }
}

fn World.new(seed: u64) -> World {
  var rng = random.new(seed)
  check = Check(Options {
    delay: 5s,
    row_limit: 1 + rng.below(12),
    fan_out: 2 + rng.below(3),
    max_rechecks: 1 + rng.below(3),
    max_depth: if rng.below(2) == 0 { rng.below(4) } else { 64 },
  })

  rows = List.filled_by(key_count, number => draw_rows(edit rng, number))
  var world = World { rng, check, rows, page: key_count, now: second(0) }
  for _ in 0..world.rng.below(300) {
    match (world.rng.below(60), world.check.next(world.now)) {
      (0, _) => world.check.verify_again()
      (1, _) => world.check.retry()
      (2, _) => world.check.set_delay(world.rng.below(10) * 1s)
      (3, _) => world.change_target()
      (4, :ask(requests)) => world.check.give_up(requests[0])
      else => _ = world.step()
    }
  }

  world.now += world.rng.below(100) * 1s
  world
}

// Repairs some rows and damages others. The target may also begin to return short pages.
fn World.change_target(edit self) {
  for number in 0..key_count {
    if @rng.below(4) == 0 { @rows[number] = draw_rows(edit @rng, number) }
  }

  @page = if @rng.below(2) == 0 { 1 + @rng.below(3) } else { key_count }
}

fn World.run(self, side: Side, query: Query) -> Reply {
  if side is :target {
    return first_page(run_on(@rows.flat_map(rows => rows), query), @page)
  }

  run_on(List.filled_by(key_count, number => noted(number, "right")), query)
}

// Answers a request or waits for one. Returns false if the check is done.
fn World.step(edit self) -> Bool {
  match @check.next(@now, limit: 1) {
    :ask(requests) => @check.answer(requests[0], @run(requests[0].side, requests[0].query), @now)
    :wait_until(due) => @now = due
    :done => return false
  }

  true
}

fn World.finish(edit self) -> Report {
  while @step() {}
  @check.report()
}

fn wrong_keys(report: Report) -> List<RowKey> { report.findings.map(finding => finding.key) }

test "a longer delay and a verification lead to one report in either order, whatever came before" (
  seed: u64,
) {
  var world = World(seed)
  before = world.check.report()
  world.change_target()
  var other = copy world
  lengthen_and_verify(edit world.check, is_delay_first: true)
  lengthen_and_verify(edit other.check, is_delay_first: false)
  report = world.finish()
  expect other.finish() == report and other.now == world.now

  // No damage in a range that had a wrong row is matched, and no wrong row is forgotten.
  for number, rows in world.rows {
    if rows != [noted(number, "right")]
        and before.ranges(:mismatched).any(range => range.has(id(number))) {
      expect world.check.status_of(id(number)) is not :matched
    }
  }

  expect wrong_keys(before).all(key => {
    report.mended.has(key) or report.undecided.has(key) or wrong_keys(report).has(key)
  })
}

test "a wrong row that doesn't change keeps its first reading, whatever calls follow" (seed: u64) {
  var world = World(seed)
  unchanged = world.check.report().findings.filter(finding => {
    world.run(:target, :rows_by_key(Set.of([finding.key])))
      == :rows([finding.target].filter_map(row => row))
  })

  for _ in 0..100 {
    match world.rng.below(12) {
      0 => world.check.verify_again()
      1 => world.check.set_delay(world.rng.below(200) * 1s)
      2 => world.now += 10s
      else => _ = world.step()
    }

    findings = world.check.report().findings
    expect unchanged.all(
      was => findings.all(now => now.key != was.key or now.first_seen == was.first_seen)
    )
  }
}
