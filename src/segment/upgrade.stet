// Reads the segments of a save from before an empty target was noticed.

part of segment

type SegmentV1 {
  stage: Stage = :summarizing(none),
  suspects: List<Suspect> = [],
  findings: List<Finding> = [],
  caught_up: Size = 0,
  retries: Size = 0,
  depth: Size = 0,
  rechecks: Size = 0,
  counted: Counts = Counts {},
  survey_due: Moment? = none,
  is_crowded: Bool = false,
  is_verifying: Bool = false,
  once_wrong: Set<RowKey> = Set(),
}
  claim @suspects.is_empty() or @stage is not :settled
  claim not (@is_crowded and @stage is :rereading_target(_) | :rereading_source(_))
  claim not (@is_verifying and @stage is :rereading_target(_) | :rereading_source(_) | :settled)

pub SegmentV1 is Bytes

// Its last counts show whether the target was empty. If it was matched in spite of that, it has to
// be looked at again.
fn SegmentV1.upgraded(take self) -> Segment {
  is_empty = @counted.is_target_empty()
  is_wrongly_matched = is_empty and @stage is :settled and @findings.is_empty()
  found_target_empty = is_empty and @stage is not :rereading_target(_) | :rereading_source(_)
  Segment {
    stage: if is_wrongly_matched { :summarizing(none) } else { take @stage },
    suspects: take @suspects,
    findings: take @findings,
    caught_up: @caught_up,
    retries: @retries,
    depth: @depth,
    rechecks: @rechecks,
    counted: @counted,
    survey_due: @survey_due,
    is_crowded: @is_crowded,
    is_verifying: @is_verifying,
    once_wrong: take @once_wrong,
    found_target_empty,
  }
}
