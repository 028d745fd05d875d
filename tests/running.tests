// The caller's loop, for tests. `run` gives a store's reply, and a query takes no time. `limit` is
// how many requests are taken at once.

import copycheck { Check, Options, Positive, Query, Reply, Report, Request, Side }

// A check that takes more turns than this is taken to go on forever.
const turn_limit = 100_000

pub fn requests_at(check: Check, now: Moment, limit: Positive = 64) -> List<Request> {
  :ask(requests) = check.next(now, limit) else panic("nothing is due")
  requests
}

// Answers the next requests, or moves the clock on to them. Returns false if the check is done.
pub fn take_turn(
  edit check: Check,
  edit now: Moment,
  run: fn(Side, Query) -> Reply,
  limit: Positive = 1,
) -> ignorable Bool {
  match check.next(now, limit) {
    :ask(requests) => for request in requests {
      check.answer(request, run(request.side, request.query), now)
    }
    :wait_until(due) => now = due
    :done => return false
  }

  true
}

// Answers requests with the clock standing still, until the check has to wait or is done.
pub fn answer_until_idle(
  edit check: Check,
  run: fn(Side, Query) -> Reply,
  take now: Moment = Moment.epoch(),
  limit: Positive = 1,
) {
  while check.next(now, limit) is :ask(_) { take_turn(edit check, edit now, run, limit) }
}

// Runs the check until it's done, and leaves the clock at that time.
pub fn run_to_end(
  edit check: Check,
  edit now: Moment,
  run: fn(Side, Query) -> Reply,
  limit: Positive = 1,
) -> ignorable Report {
  for _ in 0..turn_limit {
    if not take_turn(edit check, edit now, run, limit) { return check.report() }
  }

  panic("the check didn't end")
}

// The same, for a test that doesn't look at the clock.
pub fn finish(edit check: Check, run: fn(Side, Query) -> Reply) -> ignorable Report {
  var now = Moment.epoch()
  run_to_end(edit check, edit now, run)
}

pub fn report_on(options: Options, run: fn(Side, Query) -> Reply) -> Report {
  var check = Check(options)
  finish(edit check, run)
}
