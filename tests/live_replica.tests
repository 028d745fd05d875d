// Checks a replica while it's being written to, through workers that are slow, lose replies, repeat
// each other's work and outlive a crash.

import copycheck { Check, Finding, MemoryStore, Options, Reply, Request, Row, RowKey }
import random
import ./tables { first_page }

const delay = 10s
const key_count = 40

fn row_of(number: Int, value: Int, version: Int) -> Row {
  Row {
    key: RowKey.of_int(number),
    fields: Map.of_pairs([("value", "{value}")]),
    version: "{version}",
  }
}

// Which stores have versions. `copied` gives the target the source's, and `own` its own.
type Versions = copied | own | source_only | target_only

// A store with no versions can't show that a row that only it holds was deleted and put back.
fn Versions.excuses(self, finding: Finding) -> Bool {
  match self {
    :copied | :own => false
    :source_only => finding.source is none
    :target_only => finding.target is none
  }
}

fn Versions.in_source(self, row: Row) -> Row {
  if self is :target_only { Row { ..row, version: none } } else { row }
}

fn Versions.in_target(self, row: Row, writes_applied: Int) -> Row {
  match self {
    :copied => row
    :own | :target_only => Row { ..row, version: "copy {writes_applied}" }
    :source_only => Row { ..row, version: none }
  }
}

// A write that has no row is a deletion.
data Write { number: Int, row: Row?, arrives: Moment }

fn apply(write: Write, edit store: MemoryStore, as_stored: fn(Row) -> Row) {
  if write.row is some(row) {
    store.put(as_stored(row))
  } else {
    store.remove(RowKey.of_int(write.number))
  }
}

type Stores {
  versions: Versions,
  source: MemoryStore = MemoryStore(),
  target: MemoryStore = MemoryStore(),
  in_transit: Deque<Write> = Deque(),
  damaged: List<RowKey> = [],
  // The damaged keys that have since been put right.
  repaired: List<RowKey> = [],
  writes: Int = 0,
}

fn Stores.new(edit rng: random.Rng, versions: Versions) -> Stores {
  var stores = Stores { versions }
  for number in 0..key_count {
    fate = rng.below(30)
    if fate != 0 { stores.source.put(versions.in_source(row_of(number, 0, 0))) }
    if fate != 1 {
      stores.target.put(versions.in_target(row_of(number, if fate == 2 { 1 } else { 0 }, 0), 0))
    }

    if fate <= 2 { stores.damaged.push(RowKey.of_int(number)) }
  }

  stores
}

// Most writes go to a few rows, which have only two values, so they often change and change back.
fn Stores.write(edit self, edit rng: random.Rng, now: Moment) {
  number = if rng.below(4) == 0 { rng.below(key_count + 10) } else { rng.below(3) }
  if @damaged.has(RowKey.of_int(number)) { return }

  @writes += 1
  row: Row? = if rng.below(3) == 0 { none } else { row_of(number, rng.below(2), @writes) }
  lag = if rng.below(2) == 0 { delay } else { rng.below(delay.seconds()) * 1s }
  write = Write { number, row, arrives: now + lag }
  apply(write, edit @source, written => @versions.in_source(written))
  @in_transit.push_back(write)
}

fn Stores.replicate(edit self, now: Moment) {
  while @in_transit.first() is some(write) and write.arrives <= now {
    applied = @writes - @in_transit.size + 1
    apply(write, edit @target, row => @versions.in_target(row, applied))
    _ = @in_transit.pop_front()
  }
}

// Returns the keys that a check calls wrong, less any that a lack of versions excuses.
fn Stores.blamed_by(self, check: Check) -> List<RowKey> {
  check.report().findings
    .filter(finding => @damaged.has(finding.key) or not @versions.excuses(finding))
    .map(finding => finding.key)
}

// A worker's request, with its reply once the store has been read.
data Job { request: Request, reply: Reply? = none }

type World {
  rng: random.Rng,
  stores: Stores,
  check: Check,
  saved: List<u8>,
  tick: Duration,
  // The most rows in a reply by key.
  cap: Size,
  jobs: List<Job> = [],
  // How many more times a caller may verify again, while the workers are busy.
  verifications: Size = 0,
  // How many more times it may guess at the delay, which may be too short.
  guesses: Size = 0,
  now: Moment = Moment.epoch(),
}

fn World.run_to_end(edit self, is_written_to: Bool) {
  while @check.next(@now) is not :done {
    @stores.replicate(@now)
    match @rng.below(200) {
      0 => @check = Check.resume(@saved)
      1..=9 => @save_and_inspect()
      10 if @verifications > 0 => {
        @verifications -= 1
        @check.verify_again()
        @saved = @check.save()
      }
      11..=13 if @guesses > 0 => {
        @guesses -= 1
        @check.set_delay(@rng.below(2 * delay.seconds()) * 1s)
      }
      10..=39 => @now += @tick
      40..=79 => if is_written_to { @stores.write(edit @rng, @now) }
      80..=94 => match @check.next(@now, limit: 3) {
        :ask(requests) => @jobs.append(requests.map(request => Job { request }))
        :wait_until(due) => @now = due
        :done => {}
      }
      else => @advance_a_job()
    }
  }

  @save_and_inspect()
}

fn World.advance_a_job(edit self) {
  if @jobs.is_empty() { return }
  job = @jobs.swap_remove(@rng.below(@jobs.size))
  is_lost = @rng.below(10) == 0
  if is_lost { return }

  if job.reply is some(reply) {
    @check.answer(job.request, reply, @now) catch :not_needed {}
  } else {
    store = if job.request.side is :source { @stores.source } else { @stores.target }
    whole = store.run(job.request.query)
    reply = if job.request.query is :rows_by_key(_) { first_page(whole, @cap) } else { whole }
    @jobs.push(Job { request: job.request, reply })
  }
}

fn World.save_and_inspect(edit self) {
  @saved = @check.save()
  report = @check.report()
  if @check.options.delay >= delay {
    expect @stores.blamed_by(@check).all(key => @stores.damaged.has(key))
  }

  for number in -1..=key_count + 10 {
    key = RowKey.of_int(number)
    spans = report.spans.filter(span => span.range.has(key))
    expect spans.size == 1
    if @stores.damaged.has(key) and not @stores.repaired.has(key) {
      expect spans[0].status is :mismatched | :unchecked and not report.mended.has(key)
    }
  }
}

fn World.new(seed: u64, versions: Versions) -> World {
  var rng = random.new(seed)
  stores = Stores(edit rng, versions)
  check = Check(Options { delay, row_limit: 1 + rng.below(8), fan_out: 2 + rng.below(3) })

  // Slow workers meet more writes, and quick ones would expose a wait that's a little too short.
  tick = if rng.below(2) == 0 { 1s } else { 1ms }
  cap = if rng.below(2) == 0 { 1 } else { key_count }
  World { rng, stores, saved: check.save(), check, tick, cap }
}

test "all of the damage is found, and no write in transit is taken for it" (seed: u64) {
  var world = World(seed, each(Versions.all))
  world.run_to_end(is_written_to: true)
  expect world.stores.blamed_by(world.check) == world.stores.damaged

  world.check.retry()
  world.save_and_inspect()
  world.run_to_end(is_written_to: false)
  report = world.check.report()
  expect world.stores.blamed_by(world.check) == world.stores.damaged
  expect report.undecided.is_empty() and report.ranges(:unchecked).is_empty()
}

test "verifying again amid writes and late replies mends just the rows that were repaired" (
  seed: u64,
) {
  var world = World(seed, each(Versions.copied, Versions.own))
  world.verifications = 3
  world.run_to_end(is_written_to: true)
  expect world.stores.blamed_by(world.check) == world.stores.damaged
  expect world.check.report().mended.is_empty()

  // The workers still hold replies from before the repairs.
  plan = world.check.report().repair_plan(key_count).filter(_ => world.rng.below(3) > 0)
  world.check.verify_again()
  if world.check.next(world.now) is :ask(requests) {
    world.jobs.append(requests.map(request => Job { request }))
    for _ in requests { world.advance_a_job() }
  }

  for repair in plan { expect world.stores.target.apply(repair) }
  world.stores.repaired = plan.map(repair => repair.key()).sorted()
  world.check.verify_again()
  world.verifications = 3
  world.save_and_inspect()
  world.run_to_end(is_written_to: true)

  world.check.retry()
  world.save_and_inspect()
  world.run_to_end(is_written_to: false)
  report = world.check.report()
  expect report.mended == world.stores.repaired
  expect world.stores.blamed_by(world.check)
    == world.stores.damaged.filter(key => not report.mended.has(key))
  expect report.undecided.is_empty() and report.ranges(:unchecked).is_empty()
}

test "whatever delays were guessed before, a long enough one leaves just the damage blamed" (
  seed: u64,
) {
  var world = World(seed, each(Versions.copied, Versions.own))
  world.check.set_delay(0s)
  world.saved = world.check.save()
  world.guesses = world.rng.below(30)
  world.run_to_end(is_written_to: true)

  world.guesses = 0
  world.check.set_delay(delay)
  world.save_and_inspect()
  world.run_to_end(is_written_to: true)

  world.check.retry()
  world.save_and_inspect()
  world.run_to_end(is_written_to: false)
  report = world.check.report()
  expect world.stores.blamed_by(world.check) == world.stores.damaged
  expect report.undecided.is_empty() and report.ranges(:unchecked).is_empty()
}
