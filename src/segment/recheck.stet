// A recheck reads the suspects again by key, once the delay has passed. If any has changed or may
// have been left out, it ends with another survey.

part of segment

// Plans the next reading of the suspects, if there are any and the rechecks haven't run out.
fn Segment.plan_recheck(edit self, options: Options) {
  proved require not @is_verifying()
  proved require not (@found_target_empty and @suspects.is_empty() and @findings.is_empty())

  if @suspects.is_empty() {
    @stage = :settled
  } else if @rechecks >= options.max_rechecks {
    @stage = :ran_out
  } else {
    @schedule_recheck(options.delay)
  }
}

// Has a recheck begin at the first moment that's past all of the suspects' delays.
fn Segment.schedule_recheck(edit self, delay: Delay) {
  proved require not @suspects.is_empty()

  seen = @suspects.map(suspect => suspect.seen).max() else panic("there's a suspect")
  due = seen + delay + 1us
  if @pass is :verification { @pass = :recheck_in_verification }

  // If the range is crowded, asking by key would fetch every copy.
  if @is_crowded { @plan_survey(due) } else { @stage = :rereading_target(due) }
}

// Takes the rows that were asked for by key.
fn Segment.recheck(edit self, reading: Reading, options: Options) {
  proved require @stage is :rereading_source(_), reading.is_by_key
  claim @follows_from(old self, reading, options.delay)
  claim @has_compared_rows() == (old self).has_compared_rows()
    and @is_verifying() == (old self).is_verifying()
  claim every finding in old @findings { includes(@findings, finding) }
  claim every range: KeyRange {
    if (old self).lies_in(range) { @lies_in(range) }
  }

  // A verification still has to read the other keys.
  is_enough = not @is_verifying() and @suspects.all(suspect => reading.can_judge(suspect))
  @judge_suspects(reading, options)
  if is_enough {
    @end_pass()
    @plan_recheck(options)
  } else {
    @plan_survey(reading.ended)
  }
}

fn Segment.judge_suspects(edit self, reading: Reading, options: Options) {
  proved require @stage is :reading_source(_)
    or @stage is :rereading_source(_) and reading.is_by_key
  claim @follows_from(old self, reading, options.delay)
  claim every finding in old @findings { includes(@findings, finding) }
  claim every key: RowKey {
    if @has_doubt_about(key) { (old self).has_doubt_about(key) }
  }

  claim every suspect in old @suspects { reading.can_judge(suspect) or not @suspects.is_empty() }

  var undecided = List<Suspect>()
  for at, suspect in @suspects {
    // A new finding is a suspect that this reading confirms.
    invariant every finding in @findings {
      includes(old @findings, finding)
        or finding.outlasted(options.delay) and any earlier in @suspects {
          finding.confirms(earlier, reading) and reading.can_judge(earlier)
        }
    }

    // A suspect that stays is either unchanged, or starts again from this reading.
    invariant every latest in undecided {
      any earlier in @suspects {
        latest.is_from(earlier)
          or earlier.key == latest.key
            and reading.can_judge(earlier)
            and reading.shows(latest)
            and latest.seen == reading.ended
      }
    }

    invariant every earlier in old @findings { is_listed(earlier.key, undecided, @findings) }
    invariant every judged in @suspects[..at] {
      reading.agrees_on(judged.key) and not reading.is_by_key
        or is_listed(judged.key, undecided, @findings)
    }

    invariant every judged in @suspects[..at] {
      reading.can_judge(judged) or not undecided.is_empty()
    }

    if not reading.can_judge(suspect) {
      undecided.push(suspect.put_off(reading))
      continue
    }

    match suspect.judge(reading, options.delay) {
      :caught_up => if @was_never_wrong(suspect) { @caught_up += 1 }
      :wrong(finding) => @findings.push(finding)
      :undecided(latest) => undecided.push(latest)
    }
  }

  @suspects = undecided
}

// A suspect that was once wrong is mended when it agrees, and doesn't count as caught up.
fn Segment.was_never_wrong(self, suspect: Suspect) -> Bool { not @once_wrong.has(suspect.key) }
