// Reads the segments that earlier releases saved.

part of segment

// A segment from before an empty target was noticed.
type SegmentV1 {
  stage: Stage = :summarizing(none),
  suspects: List<Suspect> = [],
  findings: List<Finding> = [],
  caught_up: Size = 0,
  retries: Size = 0,
  depth: Size = 0,
  rechecks: Size = 0,
  counted: Counts = Counts {},
  survey_due: Moment? = none,
  is_crowded: Bool = false,
  is_verifying: Bool = false,
  once_wrong: Set<RowKey> = Set(),
}
  claim @suspects.is_empty() or @stage is not :settled
  claim not (@is_crowded and @stage is :rereading_target(_) | :rereading_source(_))
  claim not (@is_verifying and @stage is :rereading_target(_) | :rereading_source(_) | :settled)

pub SegmentV1 is Bytes

// Its last counts show whether the target was empty. If it was matched in spite of that, it has to
// be looked at again.
fn SegmentV1.upgraded(take self) -> SegmentV2 {
  is_empty = @counted.is_target_empty()
  is_wrongly_matched = is_empty and @stage is :settled and @findings.is_empty()
  found_target_empty = is_empty and @stage is not :rereading_target(_) | :rereading_source(_)
  SegmentV2 {
    stage: if is_wrongly_matched { :summarizing(none) } else { take @stage },
    suspects: take @suspects,
    findings: take @findings,
    caught_up: @caught_up,
    retries: @retries,
    depth: @depth,
    rechecks: @rechecks,
    counted: @counted,
    survey_due: @survey_due,
    is_crowded: @is_crowded,
    is_verifying: @is_verifying,
    once_wrong: take @once_wrong,
    found_target_empty,
  }
}

// A segment from before its pass was recorded.
type SegmentV2 {
  stage: Stage = :summarizing(none),
  suspects: List<Suspect> = [],
  findings: List<Finding> = [],
  caught_up: Size = 0,
  retries: Size = 0,
  depth: Size = 0,
  rechecks: Size = 0,
  counted: Counts = Counts {},
  survey_due: Moment? = none,
  is_crowded: Bool = false,
  is_verifying: Bool = false,
  once_wrong: Set<RowKey> = Set(),
  found_target_empty: Bool = false,
}
  claim if @found_target_empty
      and @stage is :rereading_target(_) | :rereading_source(_) | :settled {
        not (@suspects.is_empty() and @findings.is_empty())
      }
  claim @suspects.is_empty() or @stage is not :settled
  claim not (@is_crowded and @stage is :rereading_target(_) | :rereading_source(_))
  claim not (@is_verifying and @stage is :settled)

pub SegmentV2 is Bytes {
  version = 2
  fn upgrade(take old: SegmentV1) -> SegmentV2 { old.upgraded() }
}

// It counted a recheck as soon as that was past its reading by key, and not when it ended.
fn SegmentV2.upgraded(take self) -> Segment {
  is_unfinished_one_counted = @rechecks > 0
    and @stage is not :rereading_target(_) | :rereading_source(_) | :settled | :ran_out | :given_up
  pass = @pass()
  Segment {
    pass,
    stage: take @stage,
    suspects: take @suspects,
    findings: take @findings,
    caught_up: @caught_up,
    round: @retries,
    depth: @depth,
    rechecks: if is_unfinished_one_counted { @rechecks - 1 } else { @rechecks },
    counted: @counted,
    survey_due: @survey_due,
    is_crowded: @is_crowded,
    once_wrong: take @once_wrong,
    found_target_empty: @found_target_empty,
  }
}

fn SegmentV2.pass(self) -> Pass {
  has_rechecked = @rechecks > 0 or @stage is :rereading_target(_) | :rereading_source(_)
  if @is_verifying {
    if has_rechecked { :recheck_in_verification } else { :verification }
  } else if has_rechecked or not @suspects.is_empty() {
    :recheck
  } else {
    :first_survey
  }
}
