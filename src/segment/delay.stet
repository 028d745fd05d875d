// A change of the delay moves the recheck, and a longer one may take findings back.

part of segment

// Has the suspects wait for a new delay. A first survey doesn't depend on it, nor a verification's.
pub fn Segment.set_delay(edit self, delay: Delay, row_limit: RowLimit) {
  claim @keeps_to(delay, old self) and @carries_on_from(old self, delay)
  claim every options: Options {
    @replies_left(options) <= max((old self).replies_left(options), most_replies_for_a_key(options))
  }

  claim every range: KeyRange {
    if (old self).lies_in(range) { @lies_in(range) }
  }

  claim @rests_on_the_same_logs(old self, delay)

  claim every log: List<Exchange> {
    every range: KeyRange {
      every options: Options {
        every key: RowKey {
          every was_wrong: Bool {
            if (old self).is_judged_by(key, was_wrong, log, range, options) {
              @is_judged_by(key, was_wrong, log, range, Options { ..options, delay })
            }
          }
        }
      }
    }
  }

  if @findings.any(finding => finding.is_too_soon_for(delay)) {
    @reopen_findings(delay, row_limit)
  } else if @is_rechecking() and not @has_waited_for(delay) {
    @move_recheck(delay)
  }
}

// Takes back the findings that came too soon, and has them rechecked. Their earlier rechecks aren't
// counted.
fn Segment.reopen_findings(edit self, delay: Delay, row_limit: RowLimit) {
  proved require @has_found_too_soon_for(delay)
  claim @keeps_to(delay, old self) and @carries_on_from(old self, delay)
  claim @rests_on_the_same_logs(old self, delay)

  // A verification that's under way carries on, since it will read these rows, or else recheck them
  // when it runs out. Any other work starts again, unless the caller gave up on it.
  if @stage is :given_up or @pass is :verification and not @has_stopped() {
    @take_back_findings(delay, row_limit)
  } else {
    @start_again()
    @take_back_findings(delay, row_limit)
    @schedule_recheck(delay)
  }
}

// A row that hasn't been seen to differ for longer than the delay may only be in transit, so it's a
// suspect again.
fn Segment.take_back_findings(edit self, delay: Delay, row_limit: RowLimit) {
  proved require @has_found_too_soon_for(delay)
  proved require @stage is not :settled | :rereading_target(_) | :rereading_source(_)
  claim @keeps_to(delay, old self) and @has_taken_back()
  claim every suspect in @suspects {
    (any earlier in old @suspects { suspect.is_from(earlier) })
      or any finding in old @findings { finding.began_as(suspect) }
  }

  too_soon = @findings.filter(finding => finding.is_too_soon_for(delay))
  var suspects = @suspects + too_soon.map(finding => finding.as_suspect())
  suspects.sort_with((a, b) => a.key < b.key)
  @suspects = suspects
  @findings.retain(finding => not finding.is_too_soon_for(delay))
  if @pass is :first_survey { @pass = :recheck }

  // Rechecks of an empty target can find more wrong rows than one reading has room for.
  if @suspects.size.ceil_div(2) > row_limit { @is_crowded = true }
}

// Whether the recheck is under way, and began late enough for this delay. A suspect that the
// recheck itself has seen is waiting for the next one.
fn Segment.has_waited_for(self, delay: Delay) -> Bool {
  began = @recheck_began() else return false
  @suspects.all(suspect => suspect.seen >= began or began - suspect.seen > delay)
}

// Returns a time that the recheck's reading is no earlier than, or none if it may still be waiting.
fn Segment.recheck_began(self) -> Moment? {
  match @stage {
    :rereading_source(target) => target.began
    :summarizing(none) if @is_crowded => none
    :summarizing(_) | :splitting(_, _) | :searching(_) | :reading_target | :reading_source(_) =>
      @survey_due
    :rereading_target(_) | :settled | :ran_out | :given_up => none
  }
}

// Plans the same recheck for another time, and drops whatever it has read.
fn Segment.move_recheck(edit self, delay: Delay) {
  if @suspects.is_empty() { return }

  // With another delay, two rechecks can be due at one time, so that can't tell them apart.
  @round += 1
  @schedule_recheck(delay)
}
