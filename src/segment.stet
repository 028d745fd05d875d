// The work on one range of keys: what to ask next, and what to make of each reply.
//
// The work goes in passes, and each pass goes through stages. `accept` hands each reply to the part
// that has its stage's job. The terms that the claims use are in segment/specs/.

part segment/survey, segment/crowded_key, segment/recheck, segment/verification, segment/delay
part segment/upgrade
part segment/specs/state, segment/specs/replies, segment/specs/progress, segment/specs/evidence

import bytes { Bytes }
import ./evidence {
  Sighting, equal_findings_are_alike, equal_rows_are_alike, equal_sightings_are_alike, is_logged,
  is_reading, is_whole, was_counted, was_seen_by, was_seen_to_agree, was_shown_wrong,
  was_summarized,
}
import ./key { KeyRange, RowKey }
import ./options { Options, RowLimit }
import ./query { Exchange, Positive, Query, Refusal, Reply, Rows, Side }
import ./row { Row, Summary }
import ./search { Search, most_halvings }
import ./suspect { Delay, Finding, Reading, Suspect, differ, includes }

pub type Status = matched | mismatched | unchecked

// Why the range is being read.
pub type Pass =
  // A survey of every key, which makes a suspect of each row that differs.
  | first_survey
  // A reading of the suspects after the delay, and any survey that it takes to judge them.
  | recheck
  // A survey that judges every key afresh, since the caller asked to verify again. The findings and
  // suspects are from before that call, and stand until it ends.
  | verification
  // A verification has yet to reach a row whose finding was taken back, and has run out of depth.
  // The suspects are rechecked, and that recheck's survey is the verification's one more try.
  | recheck_in_verification

// The step that the pass has reached, or why there are no more.
pub type Stage =
  // Holds whichever side's summary came first.
  | summarizing(first: (Side, Summary)?)
  | splitting(larger: Side, piece_size: Positive)
  | reading_target
  | reading_source(TargetRead)
  | rereading_target(due: Moment)
  | rereading_source(TargetRead)
  // Every row in the range has either agreed or been found wrong.
  | settled
  // The range or its rows kept changing, or its replies kept falling short or repeating a key, for
  // as long as the options allow.
  | ran_out
  // The caller gave up on one of its requests. Earlier releases also saved this for `ran_out`.
  | given_up
  // The range couldn't be split, since a sample of it had only its first key.
  | searching(Search)

// The first half of a Reading.
pub data TargetRead {
  rows: Map<RowKey, Row>,
  began: Moment,
  ended: Moment,
  repeated: Set<RowKey> = Set(),
}

// How many rows each store's summary counted.
pub data Counts { source: Size = 0, target: Size = 0 }

fn Counts.on(self, side: Side) -> Size {
  if side is :source { @source } else { @target }
}

fn Counts.is_target_empty(self) -> Bool { @source > 0 and @target == 0 }

pub type Segment {
  // The pass that's planned or under way. If the work has stopped, it's the one that's unfinished.
  pass: Pass = :first_survey,
  pub readonly stage: Stage = :summarizing(none),
  pub readonly suspects: List<Suspect> = [],
  pub readonly findings: List<Finding> = [],
  // How many suspects turned out to be writes in transit, and had never been wrong.
  pub readonly caught_up: Size = 0,
  // A request is only needed in the round in which it was made. A retry or a verification begins a
  // new round, and so does a change of delay that moves or adds a recheck.
  pub readonly round: Size = 0,
  // How many times this survey has narrowed the range.
  depth: Size = 0,
  // How many rechecks have ended, out of `max_rechecks`.
  rechecks: Size = 0,
  counted: Counts = Counts {},
  // The earliest that the survey may begin, if a recheck has set a time.
  survey_due: Moment? = none,
  // Whether the suspects have too many rows to ask for by key, so that the range has to be read.
  is_crowded: Bool = false,
  // Every key that was wrong or had been taken back when the caller asked to verify again.
  pub readonly once_wrong: Set<RowKey> = Set(),
  // Whether the source had rows and the target none, at the last look at the range or at an earlier
  // one of a survey that's still under way.
  pub readonly found_target_empty: Bool = false,
}
  // Once its empty target has been read, a range has a row in doubt, and so isn't matched.
  claim if @found_target_empty
      and @stage is :rereading_target(_) | :rereading_source(_) | :settled {
        not (@suspects.is_empty() and @findings.is_empty())
      }
  claim @suspects.is_empty() or @stage is not :settled
  claim not (@is_crowded and @stage is :rereading_target(_) | :rereading_source(_))
  claim not (@pass is :verification | :recheck_in_verification and @stage is :settled)
  claim @suspects.is_empty() or @pass is not :first_survey
  claim if @stage is :rereading_target(_) | :rereading_source(_) {
    @pass is :recheck | :recheck_in_verification
  }

pub Segment is Bytes {
  is_saved = true
  version = 3
  fn upgrade(take old: SegmentV2) -> Segment { old.upgraded() }
}

pub fn Segment.new() -> Segment { Segment {} }

pub fn Segment.status(self) -> Status {
  if not @findings.is_empty() { return :mismatched }
  if @stage is :settled { :matched } else { :unchecked }
}

pub fn Segment.is_finished(self) -> Bool {
  claim result == not (@needs(:source) or @needs(:target))

  @stage is :settled | :ran_out | :given_up
}

pub fn Segment.has_stopped(self) -> Bool { @stage is :ran_out | :given_up }

pub fn Segment.is_verifying(self) -> Bool { @pass is :verification | :recheck_in_verification }

fn Segment.is_rechecking(self) -> Bool {
  @pass is :recheck | :recheck_in_verification and not @is_finished()
}

pub fn Segment.repeated_keys(self) -> List<RowKey> {
  @suspects.filter(suspect => suspect.is_repeated).map(suspect => suspect.key)
}

fn Segment.doubted_keys(self) -> Set<RowKey> {
  claim every key: RowKey { result.has(key) == @has_doubt_about(key) }

  Set.of(@suspects.map(suspect => suspect.key) + @findings.map(finding => finding.key))
}

// Returns what this segment needs from one store, if anything.
pub fn Segment.query(self, side: Side, range: KeyRange, options: Options) -> Query? {
  claim (result is not none) == @needs(side)

  if not @needs(side) { return none }
  match @stage {
    :summarizing(_) => :summary(range)
    :splitting(_, piece_size) => :every_nth_key(range, piece_size)
    :searching(search) => search.query(range, options)
    // The extra row shows whether the range has outgrown the limit since it was counted.
    :reading_target | :reading_source(_) => :rows(range, options.row_limit + 1)
    :rereading_target(_) | :rereading_source(_) =>
      :rows_by_key(Set.of(@suspects.map(suspect => suspect.key)))
    :settled | :ran_out | :given_up => none
  }
}

pub fn Segment.needs(self, side: Side) -> Bool {
  match @stage {
    :summarizing(first) => not (first is some((answered, _)) and answered == side)
    :splitting(larger, _) => side == larger
    :searching(search) => side == search.side
    :reading_target | :rereading_target(_) => side is :target
    :reading_source(_) | :rereading_source(_) => side is :source
    :settled | :ran_out | :given_up => false
  }
}

// Returns when the next query may begin, if it has to follow an earlier read.
pub fn Segment.not_before(self) -> Moment? {
  match @stage {
    :rereading_target(due) => due
    :reading_source(target) | :rereading_source(target) => target.ended
    :summarizing(_) | :splitting(_, _) | :searching(_) | :reading_target => @survey_due
    :settled | :ran_out | :given_up => none
  }
}

// Returns when the next query may begin, if that's later than `now`.
pub fn Segment.waits_until(self, now: Moment) -> Moment? {
  earliest = try @not_before()
  if now < earliest { earliest } else { none }
}

pub fn Segment.is_due_at(self, now: Moment) -> Bool {
  not @is_finished() and @waits_until(now) is none
}

// Takes the reply to `query`. Returns the keys at which to cut the range.
pub fn Segment.accept(edit self, take exchange: Exchange, options: Options) -> List<RowKey>
    fails Refusal {
  spec before = old self
  spec given = old exchange

  claim if before.awaits(given) { succeeds == given.reply.fits(given.query) }
  claim @round == before.round and identical(@once_wrong, before.once_wrong)
  claim @findings_follow_from(before, given, options)
  claim @suspects_follow_from(before, given, options)
  claim @overlooks_no_row(before, given, options)
  claim @blames_no_row_early(before)
  claim if succeeds { @stage is not :given_up }
  claim if succeeds { @stage_follows_from(before, given, options) }
  claim if succeeds { @holds_the_targets_reply(given) }
  claim if succeeds { @notes_an_empty_target(before, given, options) }
  claim if succeeds { @keeps_to_its_range(before, given, result, options) }
  claim if succeeds { result.is_empty() or @can_be_cut() }
  claim if succeeds { @replies_left(options) < before.replies_left(options) }
  claim if succeeds { @needs_no_other_evidence(before, given, options) } by {
    if succeeds { a_reply_is_evidence_enough(before, self, given, options) }
  }

  Exchange { side, query, reply, began, ended } = take exchange
  if not @needs(side) or @waits_until(began) is not none { fail :not_needed }
  match @stage {
    :summarizing(first) => @compare_summaries(first, side, reply.into_summary(), options)
    :splitting(_, _) => return @accept_sample(reply.into_keys(query), query)
    :searching(search) => return @continue_search(search, reply, query, ended, options)
    :reading_target | :reading_source(_) =>
      @accept_rows(side, reply.into_rows(query), began, ended, options)
    :rereading_target(_) =>
      @stage = :rereading_source(TargetRead.of(reply.into_rows(query), began, ended))
    :rereading_source(target) => @recheck(
      Reading { ..target.followed_by(reply.into_rows(query), ended), is_by_key: true },
      options,
    )
    :settled | :ran_out | :given_up => panic("a finished segment needs neither side")
  }

  []
}

// Stops the work, and keeps the suspects and the findings.
pub fn Segment.give_up(edit self) { @stage = :given_up }

// Takes the work up again if it has stopped.
pub fn Segment.retry(edit self, options: Options) {
  claim identical(@findings, old @findings) and @status() == (old self).status()
  claim not @has_stopped() and @is_verifying() == (old self).is_verifying()
  claim every log: List<Exchange> {
    every range: KeyRange {
      if (old self).rests_on(log, range, options) { @rests_on(log, range, options) }
    }
  }

  if not @has_stopped() { return }
  @start_again()
  if @is_verifying() {
    @pass = :verification
  } else if @suspects.is_empty() {
    @pass = :first_survey
  } else {
    @schedule_recheck(options.delay)
  }
}

// Drops the work that's under way, and gives the range a new `max_depth` and `max_rechecks`.
fn Segment.start_again(edit self) {
  @stage = :summarizing(none)
  @round += 1
  @depth = 0
  @rechecks = 0
}

// Ends a pass that has judged its rows. All that can follow is a recheck, if there are suspects.
fn Segment.end_pass(edit self) {
  if @is_rechecking() { @rechecks += 1 }
  @pass = :recheck
}

fn TargetRead.of(take rows: Rows, began: Moment, ended: Moment) -> TargetRead {
  TargetRead { rows: rows.by_key, began, ended, repeated: rows.repeated }
}

fn TargetRead.followed_by(self, take source: Rows, ended: Moment) -> Reading {
  repeated = @repeated.union(source.repeated)
  Reading { target: @rows, source: source.by_key, began: @began, ended, repeated }
}
