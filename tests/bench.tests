// A check that a test can run a little at a time.

import copycheck { Check, Delay, Options, Query, Reply, Report, Request, Side }
import ./running { answer_until_idle, requests_at, run_to_end }
import /src/memory_store { MemoryStore }
import /src/samples { id, noted, noted_store, second }

// A store is a MemoryStore, or a Table if it has to misbehave.
pub trait Store: Owned + Copy { reply_to(self, query: Query) -> Reply }

pub MemoryStore is Store {
  fn reply_to(self, query: Query) -> Reply { @run(query) }
}

const defaults = Options { delay: 1s }

// Two stores, a check of them and its clock.
pub data Bench<S: Store = MemoryStore> {
  source: S,
  target: S,
  check: Check = Check(defaults),
  now: Moment = second(0),
  // Every query that has been answered.
  answered: List<(Side, Query)> = [],
}

// A bench takes as many requests at once as `next` gives by default.
const batch_size = 64

// Both stores have the rows from 0 up to `count`, and some of them are altered in the target.
pub fn bench_of(count: Int, altered: [Int] = [], options: Options = defaults) -> Bench {
  var target = noted_store(count)
  for number in altered { target.put(noted(number, "row")) }
  Bench { source: noted_store(count), target, check: Check(options) }
}

// How far a check has been run.
pub type Progress = started | waiting | done

// Both stores have 0 to 9, with 3 altered.
pub fn with_3_altered(progress: Progress, options: Options = Options { delay: 5s }) -> Bench {
  var bench = bench_of(10, [3], options)
  match progress {
    :started => {}
    :waiting => bench.answer_until_idle()
    :done => { expect bench.finish().altered() == [id(3)] }
  }

  bench
}

// Returns the bench with its clock set to this time.
pub fn Bench.at(take self, seconds: Int) -> Bench<S> { Bench { ..self, now: second(seconds) } }

pub fn reply_from<S: Store>(source: S, target: S, side: Side, query: Query) -> Reply {
  (if side is :source { source } else { target }).reply_to(query)
}

pub fn Bench.reply_to(self, request: Request) -> Reply {
  reply_from(@source, @target, request.side, request.query)
}

pub fn Bench.requests(self) -> List<Request> { requests_at(@check, @now) }

pub fn Bench.answer(edit self, request: Request) {
  @check.answer(request, @reply_to(request), @now)
  @answered.push((request.side, request.query))
}

// Answers requests with the clock standing still, and returns their queries.
pub fn Bench.answer_until_idle(edit self) -> ignorable List<Query> {
  earlier = @answered.size
  answer_until_idle(edit @check, (side, query) => {
    @answered.push((side, query))
    reply_from(@source, @target, side, query)
  }, @now, batch_size)

  @answered[earlier..].map(((_, query)) => query)
}

pub fn Bench.finish(edit self) -> ignorable Report {
  run_to_end(edit @check, edit @now, (side, query) => {
    @answered.push((side, query))
    reply_from(@source, @target, side, query)
  }, batch_size)
}

pub fn Bench.set_delay_at(edit self, seconds: Int, delay: Delay) {
  @now = second(seconds)
  @check.set_delay(delay)
}

pub fn Bench.expect_a_wait_until(self, due: Moment) { expect @check.next(@now) == :wait_until(due) }

// Verifies again, as far as it can get without a wait.
pub fn Bench.verify(edit self) -> Report {
  @check.verify_again()
  @answer_until_idle()
  @check.report()
}

// Applies a plan that has no deletes.
pub fn apply_plan(edit bench: Bench) {
  for repair in bench.check.report().repair_plan(0) { expect bench.target.apply(repair) }
}
