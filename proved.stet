// Laws that span several calls. This file is only here for its proofs.

import ./src/check {
  Check, Request, an_equal_check_is_judged_alike, an_equal_check_rests_on_it_too,
}
import ./src/evidence { is_logged, was_seen_to_agree }
import ./src/key { RowKey }
import ./src/memory_store { MemoryStore }
import ./src/options { Options }
import ./src/query { Exchange, Reply }
import ./src/repair { TooManyDeletes }
import ./src/report { Report }
import ./src/segment { most_replies_for_a_key }
import ./src/suspect { Delay, differ }
import ./src/transit { Truth, a_healthy_row_with_a_version_is_not_blamed, has_versions, is_healthy }

// A resumed check is the one that was saved, so it has all the same work left to do.
pub proof fn resuming_skips_nothing(check: Check) { claim Check.resume(check.save()) == check }

// The arguments of one call of `answer`.
pub data Answer { request: Request, reply: Reply, now: Moment }

// Everything that a caller can do to change a check.
pub type Call =
  | answer(Answer)
  | give_up(Request)
  | retry
  | verify_again
  | set_delay(Delay)
  | save_and_resume

pub spec fn log_of(calls: [Call]) -> [Exchange] {
  calls.filter_map(call => if call is :answer(given) {
    some(given.request.exchange(given.reply, given.now))
  } else {
    none
  })
}

// The delay that was set last, or else the one that the check started with.
pub spec fn delay_after(first: Delay, calls: [Call]) -> Delay {
  last = calls.last() else return first
  if last is :set_delay(delay) { delay } else { delay_after(first, calls[..calls.size - 1]) }
}

// After any calls at all, the report says only what the replies and their times show, by the latest
// delay. The next two laws follow from that.
pub fn report_after(options: Options, cuts: [RowKey], calls: [Call]) -> Report {
  claim succeeds and result.is_shown_by(log_of(calls), delay_after(options.delay, calls))

  var check = Check(options, cuts)
  for at, call in calls {
    invariant check.options.delay == delay_after(options.delay, calls[..at])

    // No call lets the check know anything that isn't in the replies.
    invariant check.rests_on(log_of(calls))

    match call {
      :answer(given) => check.answer(given.request, given.reply, given.now) catch _ {}
      :give_up(request) => check.give_up(request) catch _ {}
      :retry => check.retry()
      :verify_again => check.verify_again()
      :set_delay(delay) => check.set_delay(delay)
      :save_and_resume => {
        resumed = Check.resume(check.save())
        proof an_equal_check_rests_on_it_too(check, resumed, log_of(calls))
        check = resumed
      }
    }
  }

  check.report()
}

// The stores are called matched only if they were seen to agree on every key.
pub proof fn a_match_overlooks_nothing(report: Report, log: [Exchange], delay: Delay) {
  require report.is_shown_by(log, delay)

  claim if report.status() is :matched {
    report.findings.is_empty()
      and report.undecided.is_empty()
      and every key: RowKey { was_seen_to_agree(key, log) }
  }

  prove if report.findings.first() is some(finding) {
    any span in report.spans { span.range.has(finding.key) }
  }
}

// However the source is written to, if the target is only behind by the delay, a row that's held by
// a store with versions is never blamed. So with versions in both stores, no row is.
pub proof fn a_write_in_transit_is_not_damage(
  report: Report,
  log: [Exchange],
  delay: Delay,
  key: RowKey,
  truths: [Truth],
) {
  require report.is_shown_by(log, delay), is_healthy(key, delay, log, truths)

  spec source_has_versions = has_versions(:source, key, log, truths)
  spec target_has_versions = has_versions(:target, key, log, truths)

  claim every finding in report.findings {
    if finding.key == key {
      (finding.source is none or not source_has_versions)
        and (finding.target is none or not target_has_versions)
        and not (source_has_versions and target_has_versions)
    }
  } by {
    if finding.key == key {
      a_healthy_row_with_a_version_is_not_blamed(finding, delay, log, truths)
    }
  }
}

// A request, and its reply or none if the caller gives up on it.
pub data Outcome { request: Request, reply: Reply?, now: Moment }

// A check can't go on forever: whatever the replies are, only so many requests about any one key
// can be answered or given up on.
pub fn replies_run_out(
  key: RowKey,
  options: Options,
  cuts: [RowKey],
  outcomes: [Outcome],
) -> ProofOnly<Bool> {
  claim result

  var check = Check(options, cuts)
  spec var accepted = 0
  for outcome in outcomes {
    invariant accepted + check.replies_left(key) <= most_replies_for_a_key(options)

    if outcome.reply is some(reply) {
      check.answer(outcome.request, reply, outcome.now) catch _ { continue }
    } else {
      check.give_up(outcome.request) catch _ { continue }
    }

    spec accepted += if outcome.request.is_about(key) { 1 } else { 0 }
  }

  proof_only(accepted <= most_replies_for_a_key(options))
}

// Nor can it stall: once a wait is over, it has something to ask.
pub proof fn a_wait_ends_in_requests(check: Check, now: Moment, later: Moment) {
  claim if check.next(now) is :wait_until(due) and later >= due { check.next(later) is :ask(_) }
}

// Whether the log has this call's reply, if it has one.
spec fn Call.is_in(self, log: [Exchange]) -> Bool {
  if self is :answer(given) {
    is_logged(given.request.exchange(given.reply, given.now), log)
  }
}

// Returns whether the call had a reply accepted.
fn apply_call(edit check: Check, call: Call) -> ignorable Bool {
  claim succeeds
  claim every key: RowKey { check.round_of(key) >= (old check).round_of(key) }
  claim call is :answer(_) or every key: RowKey {
    check.found_target_empty(key) == (old check).found_target_empty(key)
  }

  claim every log: List<Exchange> {
    if succeeds and (not result or call.is_in(log)) { check.is_still_judged_by(log, old check) }
  }

  match call {
    :answer(given) => {
      check.answer(given.request, given.reply, given.now) catch _ { return false }
      return true
    }
    :give_up(request) => check.give_up(request) catch _ {}
    :retry => check.retry()
    :verify_again => check.verify_again()
    :set_delay(delay) => check.set_delay(delay)
    :save_and_resume => {
      resumed = Check.resume(check.save())
      proof an_equal_check_is_judged_alike(check, resumed)
      check = resumed
    }
  }

  false
}

// A key of a range that's verified again is only called mended or matched if the stores agreed on
// it in replies that were accepted since. `log` is any list that has those, and need have no
// others.
pub fn only_new_replies_clear_a_key(
  before: Check,
  calls: [Call],
  key: RowKey,
  log: [Exchange],
) -> ProofOnly<Bool> {
  proved require before.would_verify(key)
  claim succeeds and result

  spec was_wrong = before.has_blamed(key)
  var check = copy before
  check.verify_again()
  spec var is_all_logged = true
  for call in calls {
    invariant if is_all_logged { check.is_judged_by(key, was_wrong, log) }

    is_accepted = apply_call(edit check, call)
    spec is_all_logged = is_all_logged and (not is_accepted or call.is_in(log))
  }

  is_mended = check.report().mended.has(key)
  spec is_cleared = check.status_of(key) is :matched or was_wrong and is_mended
  proof_only(if is_cleared and is_all_logged { was_seen_to_agree(key, log) })
}

// Nor can those replies be to an earlier request, which stays refused whatever happens next.
// Returns the check just before the verification, and after all the calls.
pub fn earlier_requests_stay_refused(
  before: Check,
  key: RowKey,
  calls_before: [Call],
  calls_after: [Call],
) -> (Check, Check) {
  claim succeeds
  claim if succeeds and result.0.would_verify(key) {
    every request: Request {
      if request.is_about(key) and before.awaits(request) { not result.1.awaits(request) }
    }
  }

  var check = copy before
  for call in calls_before {
    invariant check.round_of(key) >= before.round_of(key)

    apply_call(edit check, call)
  }

  unverified = copy check
  check.verify_again()
  for call in calls_after {
    invariant if unverified.would_verify(key) { check.round_of(key) > before.round_of(key) }

    apply_call(edit check, call)
  }

  (unverified, check)
}

// A key isn't matched if, at the last look at its range, the source had rows there and the target
// had none.
pub fn an_empty_target_is_not_matched(
  before: Check,
  calls: [Call],
  key: RowKey,
) -> ProofOnly<Bool> {
  claim succeeds and result

  var check = copy before
  spec var was_empty = false
  for call in calls {
    invariant if was_empty { check.found_target_empty(key) }

    if call is :answer(given) {
      spec is_empty = check.is_target_empty_at(key, given.request, given.reply, given.now)
      check.answer(given.request, given.reply, given.now) catch _ { continue }
      spec was_empty = is_empty else was_empty
    } else {
      apply_call(edit check, call)
    }
  }

  proof_only(if was_empty { check.status_of(key) is not :matched })
}

// If the stores still hold what the report found, its plan makes every wrong row agree, and changes
// no other row. Returns the target as the plan leaves it.
pub fn repaired(
  report: Report,
  max_deletes: Size,
  source: MemoryStore,
  target: MemoryStore,
) -> MemoryStore fails TooManyDeletes {
  require every finding in report.findings {
    source.get(finding.key) == finding.source and target.get(finding.key) == finding.target
  }

  claim if succeeds {
    every key: RowKey {
      if any finding in report.findings { finding.key == key } {
        not differ(source.get(key), result.get(key))
      } else {
        identical(result.get(key), target.get(key))
      }
    }
  }

  plan = report.repair_plan(max_deletes)
  prove every repair in plan {
    every finding in report.findings {
      if repair.is_for(finding) { repair.key() == finding.key }
    }
  }

  var store = copy target
  for at, repair in plan {
    invariant every key: RowKey {
      if any done in plan[..at] { done.key() == key } {
        not differ(source.get(key), store.get(key))
      } else {
        identical(store.get(key), target.get(key))
      }
    }

    _ = store.apply(repair)
  }

  store
}
