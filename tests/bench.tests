// A check that a test can run a little at a time.

import copycheck { Check, MemoryStore, Options, Query, Reply, Report, Request }
import /src/samples { noted, noted_store, second }

// Two stores, a check of them and its clock.
pub data Bench {
  source: MemoryStore,
  target: MemoryStore,
  check: Check = Check(Options { delay: 1s }),
  now: Moment = second(0),
  // Every request that has been answered.
  answered: List<Request> = [],
}

pub fn Bench.new(count: Int, altered: [Int] = []) -> Bench {
  var bench = Bench { source: noted_store(count), target: noted_store(count) }
  for number in altered { bench.target.put(noted(number, "row")) }
  bench
}

pub fn Bench.reply_to(self, request: Request) -> Reply {
  (if request.side is :source { @source } else { @target }).run(request.query)
}

pub fn Bench.requests(self) -> List<Request> {
  :ask(requests) = @check.next(@now) else panic("nothing is due")
  requests
}

pub fn Bench.answer(edit self, request: Request) {
  @check.answer(request, @reply_to(request), @now)
  @answered.push(request)
}

// Answers requests with the clock standing still, and returns their queries.
pub fn Bench.answer_until_idle(edit self) -> ignorable List<Query> {
  var queries = List<Query>()
  while @check.next(@now) is :ask(requests) {
    for request in requests {
      @answer(request)
      queries.push(request.query)
    }
  }

  queries
}

pub fn Bench.finish(edit self) -> ignorable Report {
  @answer_until_idle()
  while @check.next(@now) is :wait_until(due) {
    @now = due
    @answer_until_idle()
  }

  @check.report()
}
