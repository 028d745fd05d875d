// Laws that span several calls. This file is only here for its proofs.

import ./src/check { Check, Request, an_equal_check_rests_on_it_too, most_replies_for_a_key }
import ./src/evidence { is_logged }
import ./src/key { RowKey }
import ./src/options { Options }
import ./src/query { Exchange, Reply }
import ./src/report { Report }
import ./src/row { Row }
import ./src/suspect { Delay, Reading, Suspect, differ }

// A resumed check is the one that was saved, so it has all the same work left to do.
pub proof fn resuming_skips_nothing(check: Check) { claim Check.resume(check.save()) == check }

// The arguments of one call of `answer`.
pub data Answer { request: Request, reply: Reply, now: Moment }

// Everything that a caller can do to change a check.
pub type Call = answer(Answer) | retry | save_and_resume

pub spec fn log_of(calls: [Call]) -> [Exchange] {
  calls.filter_map(call => if call is :answer(given) {
    some(given.request.exchange(given.reply, given.now))
  } else {
    none
  })
}

// After any calls at all, the report says only what the replies and their times show.
pub fn report_after(options: Options, cuts: [RowKey], calls: [Call]) -> Report {
  claim succeeds and result.is_shown_by(log_of(calls), options.delay)

  var check = Check(options, cuts)
  for call in calls {
    invariant check.options == options and check.rests_on(log_of(calls))

    prove if call is :answer(given) {
      is_logged(given.request.exchange(given.reply, given.now), log_of(calls))
    }

    match call {
      :answer(given) => check.answer(given.request, given.reply, given.now) catch _ {}
      :retry => check.retry()
      :save_and_resume => {
        resumed = Check.resume(check.save())
        proof an_equal_check_rests_on_it_too(check, resumed, log_of(calls))
        check = resumed
      }
    }
  }

  check.report()
}

// A check can't go on forever: whatever the replies are, it accepts only so many about any one key.
pub fn replies_run_out(
  key: RowKey,
  options: Options,
  cuts: [RowKey],
  answers: [Answer],
) -> ProofOnly<Bool> {
  claim result

  var check = Check(options, cuts)
  spec var accepted = 0
  for answer in answers {
    invariant accepted + check.replies_left(key) <= most_replies_for_a_key(options)

    check.answer(answer.request, answer.reply, answer.now) catch _ { continue }
    spec accepted += if answer.request.is_about(key) { 1 } else { 0 }
  }

  proof_only(accepted <= most_replies_for_a_key(options))
}

// Nor can it stall: once a wait is over, it has something to ask.
pub proof fn a_wait_ends_in_requests(check: Check, now: Moment, later: Moment) {
  claim if check.next(now) is :wait_until(due) and later >= due { check.next(later) is :ask(_) }
}

// A row's fields, or none if there's no such row.
pub type Contents = Map<Text, Text?>?

// What one write left in the source's row, and how long that lasted.
pub data Period { contents: Contents, from: Moment, until: Moment }

// Whether these could be periods of one row's history, in which it may return to an earlier value.
spec fn are_of_one_history(a: Period, b: Period) -> Bool {
  identical(a, b) or a.until <= b.from or b.until <= a.from
}

// When each side of a reading was really read, and which period of the source's history it saw.
pub data Timing { target_at: Moment, target: Period, source_at: Moment, source: Period }

// The source shows its current fields, and the target some that were current at most `delay` ago.
spec fn is_healthy(reading: Reading, timing: Timing, key: RowKey, delay: Delay) -> Bool {
  reading.began <= timing.target_at <= timing.source_at <= reading.ended
    and reading.source.get(key)?.fields == timing.source.contents
    and timing.source.from <= timing.source_at < timing.source.until
    and reading.target.get(key)?.fields == timing.target.contents
    and timing.target.from <= timing.target_at
    and timing.target_at - timing.target.until <= delay
}

// Whether a store returns the same row twice only if both times it's showing the same write. A
// version of its own ensures that. A deleted row has no version, so nothing is asked of those.
spec fn tells_writes_apart(first: Row?, shown: Period, later: Row?, shown_later: Period) -> Bool {
  first is none or first != later or identical(shown, shown_later)
}

// However the source is written to, if the target is only behind by the delay, a row that's held by
// a store with versions is never blamed. So with versions in both stores, no row is.
pub proof fn a_write_in_transit_is_not_damage(
  first: Reading,
  first_timing: Timing,
  later: Reading,
  later_timing: Timing,
  key: RowKey,
  delay: Delay,
) {
  require is_healthy(first, first_timing, key, delay), is_healthy(later, later_timing, key, delay)
  require are_of_one_history(first_timing.source, later_timing.target)

  spec source_has_versions = tells_writes_apart(
    first.source.get(key),
    first_timing.source,
    later.source.get(key),
    later_timing.source,
  )
  spec target_has_versions = tells_writes_apart(
    first.target.get(key),
    first_timing.target,
    later.target.get(key),
    later_timing.target,
  )

  claim every suspect in first.suspects() {
    if suspect.key == key and suspect.judge(later, delay) is :wrong(finding) {
      (finding.source is none or not source_has_versions)
        and (finding.target is none or not target_has_versions)
        and not (source_has_versions and target_has_versions)
    }
  } by {
    if suspect.key == key {
      equality_carries_over(first.source.get(key), suspect.source, later.source.get(key))
      equality_carries_over(first.target.get(key), suspect.target, later.target.get(key))
      one_write_cannot_differ(
        suspect,
        first.source.get(key),
        later.target.get(key),
        first_timing.source.contents,
      )
    }
  }
}

proof fn equality_carries_over(a: Row?, shared: Row?, b: Row?) {
  claim if a == shared and b == shared { a == b }
}

proof fn one_write_cannot_differ(suspect: Suspect, source: Row?, target: Row?, contents: Contents) {
  claim if source == suspect.source
      and target == suspect.target
      and source?.fields == contents
      and target?.fields == contents {
    not differ(suspect.source, suspect.target)
  }
}
