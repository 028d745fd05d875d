// Terms for what a segment holds, and for how a verification or a new delay may change that.

part of segment

// Whether every key that it holds, and might later be cut at, is in this range.
internal spec fn Segment.lies_in(self, range: KeyRange) -> Bool {
  (every suspect in @suspects { range.has(suspect.key) })
    and (every finding in @findings { range.has(finding.key) })
    and (every key in @once_wrong { range.has(key) })
    and match @stage {
      :searching(search) => range.has(search.crowded)
        and if search.next is some(key) { range.has(key) }
      :reading_source(target) => (every key, _ in target.rows { range.has(key) })
        and every key in target.repeated { range.has(key) }
      else => true
    }
}

// Whether it holds nothing that's only true of its range as a whole.
internal spec fn Segment.can_be_cut(self) -> Bool {
  @stage is :summarizing(none) or @stage is :settled and not @found_target_empty
}

// Whether every key in the range has been seen to agree, apart from the suspects and the findings.
spec fn Segment.has_compared_rows(self) -> Bool {
  if @is_verifying() { return false }
  @stage is :rereading_target(_) | :rereading_source(_) | :settled
    or not (@suspects.is_empty() or @is_crowded)
}

internal spec fn Segment.has_doubt_about(self, key: RowKey) -> Bool {
  is_listed(key, @suspects, @findings)
}

// Whether the key is wrong, or its finding was taken back and it hasn't been judged since.
internal spec fn Segment.has_blamed(self, key: RowKey) -> Bool {
  (any finding in @findings { finding.key == key })
    or any suspect in @suspects { suspect.key == key and suspect.is_taken_back }
}

spec fn is_listed(key: RowKey, suspects: [Suspect], findings: [Finding]) -> Bool {
  (any suspect in suspects { suspect.key == key }) or any finding in findings { finding.key == key }
}

// Whether this is the other segment, with its work started over and nothing that it knew lost.
internal spec fn Segment.is_verifying_after(self, before: Segment) -> Bool {
  @pass is :verification
    and @stage is :summarizing(none)
    and @not_before() is none
    and @depth == 0
    and @rechecks == 0
    and @round == before.round + 1
    and @found_target_empty == before.found_target_empty
    and identical(@findings, before.findings)
    and identical(@suspects, before.suspects)
    and every key: RowKey {
      @once_wrong.has(key) == (before.once_wrong.has(key) or @has_blamed(key))
    }
}

// Whether this is the other segment, with just the findings that have outlasted a new delay. The
// rest are suspects again.
internal spec fn Segment.keeps_to(self, delay: Delay, before: Segment) -> Bool {
  (every finding: Finding {
    includes(@findings, finding)
      == (includes(before.findings, finding) and finding.outlasted(delay))
  })
    and (every key: RowKey { @has_doubt_about(key) == before.has_doubt_about(key) })
    and (every key: RowKey { @has_blamed(key) == before.has_blamed(key) })
    and @can_be_verified() == before.can_be_verified()
    and @is_verifying() == before.is_verifying()
    and @found_target_empty == before.found_target_empty
    and @round >= before.round
    and identical(@once_wrong, before.once_wrong)
}

// Whether this has the other segment's work left to do, with only a recheck moved or added for a
// new delay, and no recheck used up.
internal spec fn Segment.carries_on_from(self, before: Segment, delay: Delay) -> Bool {
  (@stage is :given_up) == (before.stage is :given_up)
    and (@stage is :ran_out)
      == (before.stage is :ran_out and not before.has_found_too_soon_for(delay))
    and (@status() is :matched) == (before.status() is :matched)
    and @rechecks <= before.rechecks
    and if @may_recheck() {
      @waits_just_past(delay) or identical(self, before) and not @is_about_to_recheck()
    } else {
      identical(@stage, before.stage)
        and @not_before() == before.not_before()
        and @round == before.round
        and (@pass is :verification and @stage is not :ran_out
          or @stage is :given_up
          or identical(self, before))
    }
}

spec fn Segment.has_found_too_soon_for(self, delay: Delay) -> Bool {
  any finding in @findings { not finding.outlasted(delay) }
}

// Whether it has rows in doubt, hasn't stopped, and isn't in a verification's first survey.
internal spec fn Segment.may_recheck(self) -> Bool {
  not (@suspects.is_empty() or @stage is :ran_out | :given_up or @pass is :verification)
}

spec fn Segment.is_about_to_recheck(self) -> Bool {
  if @is_crowded { @stage is :summarizing(none) } else { @stage is :rereading_target(_) }
}

spec fn Segment.waits_just_past(self, delay: Delay) -> Bool {
  @is_about_to_recheck()
    and @not_before() is some(due)
    and (every suspect in @suspects { due >= suspect.seen + delay + 1us })
    and any suspect in @suspects { due == suspect.seen + delay + 1us }
}
