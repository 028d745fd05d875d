// A whole check: the requests that are due, and the replies that advance it.

part check_specs

import bytes { Bytes }
import sha256
import ./evidence { is_logged, was_seen_to_agree }
import ./key { KeyRange, RowKey }
import ./options { Options }
import ./partition { Partition }
import ./query { Exchange, Positive, Query, Refusal, Reply, Side }
import ./report { Report, covers_once }
import ./segment {
  Segment, Status, an_equal_segment_rests_on_it_too, an_equal_stage_rests_on_it_too,
  most_replies_for_a_key,
}
import ./suspect { Delay, Finding, includes }

// A comparison of two stores. It reads neither them nor the clock: call `next` for requests, run
// them, and pass each reply to `answer`.
pub type Check {
  pub readonly options: Options,
  internal readonly segments: Partition<Segment>,
  bookmark: Bookmark = Bookmark {},
}
  claim every segment in @segments.values {
    every finding in segment.findings { finding.outlasted(@options.delay) }
  }
  claim every index, segment in @segments.values { segment.lies_in(@segments.range(index)) }
  // Only a reply tells a check anything about the stores.
  claim every method except [answer] { @has_learned_nothing_since(old self) }
  // A verification adds to the keys that were once wrong, and its own claims say how.
  claim every method except [verify_again] {
    every key: RowKey { @remembers(old self, key) }
  }

Check is Bytes { is_saved = true }

// The segment at which `next` starts to look for work, and the second in which it was put there.
// It only saves time, since `next` goes round all the segments until it has enough requests.
data Bookmark { index: Size = 0, second: Int = 0 }

// A query to run on one of the stores.
pub type Request {
  pub readonly side: Side,
  pub readonly query: Query,
  range: KeyRange,
  asked_at: Moment,
  // This tells one reading of a range from the next. `asked_at` can't, if the clock is set back.
  not_before: Moment?,
  // An earlier request stays refused, though a retry, a verification or a recheck that's been moved
  // may ask the same thing.
  round: Size,
}

// Whether two requests ask for the same thing, so that a caller can skip one that's already
// running.
pub fn Request.repeats(self, other: Request) -> Bool {
  @side == other.side and @query == other.query
}

pub type Step =
  // These can be run in any order, or all at once.
  | ask(List<Request>)
  // All that's left is to read some rows again, once the delay has passed.
  | wait_until(Moment)
  | done

// Starts a check of the whole key space. The first summaries are of the ranges between `cuts`, so
// give some if a summary of a whole store would take too long for one query.
pub fn Check.new(options: Options, cuts: [RowKey] = []) -> Check {
  claim every key: RowKey { result.status_of(key) is :unchecked }
  claim every key: RowKey { result.replies_left(key) == most_replies_for_a_key(options) }
  claim every key: RowKey { not result.was_wrong(key) }
  claim every log: List<Exchange> { result.rests_on(log) }

  var segments = Partition.whole(Segment())
  segments.cut_at_each(cuts)
  Check { options, segments }
}

// Returns the status of the range that has this key.
pub fn Check.status_of(self, key: RowKey) -> Status { @segments.value_at(key).status() }

// Says what to do now, with at most `limit` requests. A request is offered until it's answered or
// given up on, so there's nothing to report if a query fails or is lost.
pub fn Check.next(self, now: Moment, limit: Positive = 64) -> Step {
  claim (result is :done) == every segment in @segments.values { segment.is_finished() }
  claim if result is :ask(requests) { 1 <= requests.size <= limit }
  claim if result is :ask(requests) {
    every request in requests { request.asked_at == now and @awaits(request) }
  }

  claim (result is :ask(_)) == @has_work_at(now)
  claim if result is :wait_until(due) { due > now and @has_work_at(due) }

  var requests = List<Request>(), wake: Moment? = none
  count = @segments.values.size
  start = min(@bookmark.index, count)
  for step in 0..count {
    invariant requests.size < limit and every request in requests { request.asked_at == now }
    invariant requests.is_empty() == every at, earlier in @segments.values {
      steps_to(at, start, count) >= step or not earlier.is_due_at(now)
    }

    invariant (requests.is_empty() and wake is none) == every at, earlier in @segments.values {
      steps_to(at, start, count) >= step or earlier.is_finished()
    }

    index = if start + step < count { start + step } else { start + step - count }
    segment = @segments.values[index]
    if segment.is_finished() { continue }
    if segment.waits_until(now) is some(due) {
      wake = min(due, wake else due)
      continue
    }

    range = @segments.range(index)
    for at, side in [Side.source, Side.target] {
      invariant at == 0 or not requests.is_empty() or at == 1 and not segment.needs(:source)

      query = segment.query(side, range, @options) else continue
      requests.push(Request {
        side,
        query,
        range,
        asked_at: now,
        not_before: segment.not_before(),
        round: segment.round,
      })

      if requests.size == limit { return :ask(requests) }
    }
  }

  if not requests.is_empty() { return :ask(requests) }
  if wake is some(due) { :wait_until(due) } else { :done }
}

// How far it is from `start` to `index`, going round a list of this size.
spec fn steps_to(index: Int, start: Int, size: Int) -> Int {
  if index >= start { index - start } else { index + size - start }
}

// Takes the reply to a request. The store has to be read after `next` returned the request, and not
// from a cache or an older snapshot, and `now` has to be taken after that read.
pub fn Check.answer(edit self, request: Request, take reply: Reply, now: Moment) fails Refusal {
  claim succeeds == ((old self).awaits(request) and (old reply).fits(request.query))
  claim if fails { identical(self, old self) }
  claim every finding: Finding {
    if (old self).has_found(finding) { @has_found(finding) or (old self).is_verifying(finding.key) }
  }

  claim every key: RowKey {
    if @is_verifying(key) { (old self).is_verifying(key) }
  }

  claim if succeeds {
    every key: RowKey {
      @replies_left(key) <= (old self).replies_left(key) - if request.is_about(key) { 1 } else { 0 }
    }
  }

  claim every key: RowKey {
    request.range.has(key) or @status_of(key) == (old self).status_of(key)
  }

  // A range is only cut at its own keys, so every other range keeps its ends.
  claim every key: RowKey {
    request.range.has(key) or @segments.range_at(key) == (old @segments).range_at(key)
  }

  // All that it learns is in this reply.
  claim every log: List<Exchange> {
    if is_logged(request.exchange(old reply, now), log) { @is_still_backed_by(log, old self) }
  }

  claim every key: RowKey {
    if succeeds
        and ((old self).is_target_empty_at(key, request, old reply, now)
          else (old self).found_target_empty(key)) {
      @found_target_empty(key)
    }
  }

  index = @find_awaiting(request) else fail :not_needed
  var segment = @segments.values[index]

  // If the clock was set back during the read, the later time is the safe one to wait from.
  began = request.asked_at
  ended = max(began, now)
  cuts = segment.accept(
    Exchange { side: request.side, query: request.query, reply, began, ended },
    @options,
  )
  @segments.set(index, segment)
  spec uncut = self

  // In any other order, each cut would have to move the ranges that the earlier ones made.
  for cut in cuts.sorted() {
    invariant @options == uncut.options
    invariant every finding: Finding { @has_found(finding) == uncut.has_found(finding) }
    invariant every key: RowKey { @is_verifying(key) == uncut.is_verifying(key) }
    invariant every key: RowKey { @replies_left(key) <= uncut.replies_left(key) }
    invariant every key: RowKey {
      if uncut.can_be_cut_at(key) { @can_be_cut_at(key) }
    }

    invariant every key: RowKey {
      if request.range.has(key) {
        @segments.range_at(key).is_within(request.range)
      } else {
        @status_of(key) == uncut.status_of(key)
          and @segments.range_at(key) == uncut.segments.range_at(key)
      }
    }

    invariant @has_learned_nothing_since(uncut)
    invariant every key: RowKey { @remembers(uncut, key) }

    // This is the rule itself, and not just a step towards the claims.
    prove request.range.has(cut)
    @cut_at(cut)
  }

  @bookmark = @bookmark.moved_on(@segments.values, index, ended)
}

// Stops work on a request's range, for both stores, until a `retry` or `verify_again` takes it up.
// The range keeps its wrong rows, and any that were under suspicion are left undecided.
pub fn Check.give_up(edit self, request: Request) fails Refusal {
  claim succeeds == (old self).awaits(request)
  claim if fails { identical(self, old self) }
  claim every key: RowKey { @status_of(key) == (old self).status_of(key) }
  claim every finding: Finding { @has_found(finding) == (old self).has_found(finding) }
  claim every key: RowKey { @is_verifying(key) == (old self).is_verifying(key) }
  claim every key: RowKey { @suspects(key) == (old self).suspects(key) }

  // Nothing more is asked or accepted about this range, and the others carry on as they were.
  claim if succeeds {
    every other: Request {
      @awaits(other) == ((old self).awaits(other) and other.range != request.range)
    }
  }

  claim if succeeds {
    every key: RowKey {
      @replies_left(key) <= (old self).replies_left(key) - if request.is_about(key) { 1 } else { 0 }
    }
  }

  index = @find_awaiting(request) else fail :not_needed
  var segment = @segments.values[index]
  segment.give_up()
  @segments.set(index, segment)
  @bookmark = @bookmark.moved_on(@segments.values, index, request.asked_at)
}

// Returns the index of the segment that still needs a reply to this request.
fn Check.find_awaiting(self, request: Request) -> Int? {
  index = try @segments.find_range(request.range)
  segment = @segments.values[index]
  is_needed = segment.query(request.side, request.range, @options) == request.query
    and segment.not_before() == request.not_before
    and segment.round == request.round
    and segment.waits_until(request.asked_at) is none
  if is_needed { index } else { none }
}

// Makes a range begin at this key, and gives each half the suspects and findings that it has.
fn Check.cut_at(edit self, cut: RowKey) {
  proved require @can_be_cut_at(cut)
  claim @options == old @options
  claim every finding: Finding { @has_found(finding) == (old self).has_found(finding) }
  claim every key: RowKey { @is_verifying(key) == (old self).is_verifying(key) }
  claim every key: RowKey { @replies_left(key) <= (old self).replies_left(key) }
  claim every key: RowKey {
    if (old self).can_be_cut_at(key) { @can_be_cut_at(key) }
  }

  claim every key: RowKey {
    @segments.range_at(key).is_within((old @segments).range_at(key))
  }

  claim every key: RowKey {
    (old @segments).range_at(cut).has(key)
      or @status_of(key) == (old self).status_of(key)
        and @segments.range_at(key) == (old @segments).range_at(key)
  }

  index = @segments.find(cut)
  if @segments.range(index).from == cut { return }
  (below, above) = @segments.values[index].halves(cut)
  @segments.split(index, cut, below, above)
  prove @segments.range(index).is_overlap_of((old @segments).range(index), KeyRange { until: cut })
  prove @segments.range(index + 1)
    .is_overlap_of((old @segments).range(index), KeyRange { from: cut })

  // The two halves of `is_still_backed_by` are quicker to prove apart.
  prove every log: List<Exchange> {
    if (old self).rests_on(log) { @rests_on(log) }
  }

  prove every log: List<Exchange> { @is_still_judged_by(log, old self) }
}

// Passes the segments that are finished or waiting. It starts again from the first once a second,
// to pick up the rechecks that have come due.
fn Bookmark.moved_on(self, segments: [Segment], answered: Size, now: Moment) -> Bookmark {
  var index = if now.seconds() == @second { min(@index, answered) } else { 0 }
  while index < segments.size and not segments[index].is_due_at(now) { index += 1 }
  Bookmark { index, second: now.seconds() }
}

// Gives another round to the rows and ranges that kept changing or were given up on, for when the
// writes have died down or a store has been mended.
pub fn Check.retry(edit self) {
  claim every segment in @segments.values { not segment.has_stopped() }
  claim every finding: Finding { @has_found(finding) == (old self).has_found(finding) }
  claim every key: RowKey { @is_verifying(key) == (old self).is_verifying(key) }
  claim every key: RowKey { @status_of(key) == (old self).status_of(key) }

  for index in 0..@segments.values.size {
    var segment = @segments.values[index]
    segment.retry(@options)
    @segments.set(index, segment)
  }
}

// Takes up every mismatched range again, to judge all of its keys afresh, and any range with a row
// whose finding was taken back and hasn't been judged since. A wrong row stays wrong until new
// replies show otherwise, and replies to these ranges' earlier requests are refused.
pub fn Check.verify_again(edit self) {
  claim every key: RowKey { @status_of(key) == (old self).status_of(key) }
  claim every finding: Finding { @has_found(finding) == (old self).has_found(finding) }
  claim every key: RowKey { @suspects(key) == (old self).suspects(key) }
  claim every index, segment in old @segments.values {
    if segment.can_be_verified() {
      @segments.values[index].is_verifying_after(segment)
    } else {
      identical(@segments.values[index], segment)
    }
  }

  claim every key: RowKey {
    @was_wrong(key) == ((old self).was_wrong(key) or (old self).has_blamed(key))
  }

  claim every key: RowKey {
    @round_of(key) == (old self).round_of(key) + if (old self).would_verify(key) { 1 } else { 0 }
  }

  claim every key: RowKey {
    if (old self).would_verify(key) { @replies_left(key) == most_replies_for_a_key(@options) }
  }

  // What happens next to those ranges' keys owes nothing to the replies so far.
  claim every key: RowKey {
    every log: List<Exchange> {
      if (old self).would_verify(key) { @is_judged_by(key, (old self).has_blamed(key), log) }
    }
  }

  for index in 0..@segments.values.size {
    invariant @segments.values.size == (old @segments).values.size
    invariant every at, earlier in old @segments.values {
      if at < index and earlier.can_be_verified() {
        @segments.values[at].is_verifying_after(earlier)
      } else {
        identical(@segments.values[at], earlier)
      }
    }

    if not @segments.values[index].can_be_verified() { continue }
    var segment = @segments.values[index]
    segment.verify_again()
    @segments.set(index, segment)
  }
}

// Changes the allowed delay. Rows under suspicion wait for the new one, from the reading that they
// were already waiting from, so a recheck's earlier requests may be refused. A wrong row whose two
// readings weren't more than the new delay apart comes under suspicion again.
pub fn Check.set_delay(edit self, delay: Delay) {
  claim @options == Options { ..old @options, delay }
  claim if delay == old @options.delay { identical(self, old self) }
  claim every finding: Finding {
    @has_found(finding) == ((old self).has_found(finding) and finding.outlasted(delay))
  }

  claim every key: RowKey {
    (@is_wrong(key) or @suspects(key)) == ((old self).is_wrong(key) or (old self).suspects(key))
  }

  // A finding that's taken back leaves work to do on its key, unless the caller gave up there.
  claim every finding: Finding {
    if (old self).has_found(finding) and not @has_found(finding) {
      @replies_left(finding.key) > 0 or (old self).was_given_up_on(finding.key)
    }
  }

  claim delay == old @options.delay or every index, segment in old @segments.values {
    @segments.values[index].carries_on_from(segment, delay)
  }

  // A verification takes up the same ranges as before, and can mend the same rows.
  claim every key: RowKey {
    @would_verify(key) == (old self).would_verify(key)
      and @has_blamed(key) == (old self).has_blamed(key)
  }

  // A matched range stays so, and nothing is asked about it.
  claim every key: RowKey {
    (@status_of(key) is :matched) == ((old self).status_of(key) is :matched)
  }

  claim every key: RowKey {
    every request: Request {
      if request.is_about(key) and @awaits(request) { (old self).status_of(key) is not :matched }
    }
  }

  claim every key: RowKey {
    @replies_left(key) <= max((old self).replies_left(key), most_replies_for_a_key(@options))
  }

  // Only a recheck's requests stop being needed.
  claim every request: Request {
    if (old self).awaits(request) { @awaits(request) or @may_recheck(request.range) }
  }

  if delay == @options.delay { return }
  @options.delay = delay
  for index in 0..@segments.values.size {
    invariant @segments.values.size == (old @segments).values.size
    invariant every at, earlier in old @segments.values {
      if at < index {
        @segments.values[at].carries_on_from(earlier, delay)
          and @segments.values[at].keeps_to(delay, earlier)
      } else {
        identical(@segments.values[at], earlier)
      }
    }

    invariant every log: List<Exchange> {
      if (old self).rests_on(log) {
        every at, segment in @segments.values {
          segment.rests_on(
            log,
            @segments.range(at),
            if at < index { @options } else { old @options },
          )
        }
      }
    }

    invariant every log: List<Exchange> { @is_still_judged_by(log, old self) }

    var segment = @segments.values[index]
    segment.set_delay(delay, @options.row_limit)
    @segments.set(index, segment)
  }

  // A recheck may now be due anywhere.
  @bookmark = Bookmark {}
}

// Returns what has been found so far. It can be called at any point.
pub fn Check.report(self) -> Report {
  claim every key: RowKey { covers_once(result.spans, key, @status_of(key)) }
  claim every finding in result.findings { finding.confirmed - finding.first_seen > @options.delay }
  claim every finding: Finding { includes(result.findings, finding) == @has_found(finding) }
  claim every i in 1..result.findings.size { result.findings[i - 1].key <= result.findings[i].key }
  claim every key: RowKey { result.undecided.has(key) == @suspects(key) }
  claim every key: RowKey {
    result.mended.has(key) == (@was_wrong(key) and not @is_wrong(key) and not @suspects(key))
  }

  claim every key: RowKey {
    every was_wrong: Bool {
      every log: List<Exchange> {
        if @is_judged_by(key, was_wrong, log)
            and (@status_of(key) is :matched or was_wrong and result.mended.has(key)) {
          was_seen_to_agree(key, log)
        }
      }
    }
  }

  claim every log: List<Exchange> {
    if @rests_on(log) { result.is_shown_by(log, @options.delay) }
  } by {
    if @rests_on(log) {
      prove every segment in @segments.values {
        if segment.findings.first() is some(finding) { includes(result.findings, finding) }
      }

      prove every index, segment in @segments.values {
        if segment.status() is :mismatched { result.finds_one_in(@segments.range(index)) }
      }

      prove every span in result.spans {
        span.status is not :mismatched or result.finds_one_in(span.range)
      }

      prove every key: RowKey { result.may_give(@status_of(key), key, log) }
    }
  }

  Report.of(@segments)
}

pub data UnreadableSave {}

UnreadableSave is Shown {
  fn text(self) -> Text { "the saved check is damaged, or is from a later release" }
}

const checksum_size = 32

// Returns the whole state of the check, including any rows that it's holding.
pub fn Check.save(self) -> List<u8> {
  // Without a checksum, one flipped bit could move a cut and put unread keys in a matched range.
  state = bytes.encode(self)
  concat([sha256.sha256(state), state])
}

// Carries on from a save. Any request that hadn't been answered by then is offered again.
pub fn Check.resume(saved: [u8]) -> Check fails UnreadableSave {
  state = saved.slice(checksum_size, saved.size) else fail UnreadableSave {}
  if sha256.sha256(state) != saved[..checksum_size] { fail UnreadableSave {} }
  bytes.try_decode<Check>(state) else fail UnreadableSave {}
}
