// What has to be in the log of replies for a segment to be in the state that it's in.

part of segment

internal spec fn Segment.rests_on(
  self,
  log: [Exchange],
  range: KeyRange,
  options: Options,
) -> Bool {
  @stage_rests_on(log, range, options)
    and (every suspect in @suspects { range.has(suspect.key) and was_sighted(suspect, log) })
    and (every finding in @findings {
      range.has(finding.key) and was_shown_wrong(finding, options.delay, log)
    })
    and if @has_compared_rows() or @is_verifying() or @can_be_verified() {
      @accounts_for(range, log)
    }
}

internal spec fn Segment.stage_rests_on(
  self,
  log: [Exchange],
  range: KeyRange,
  options: Options,
) -> Bool {
  match @stage {
    :summarizing(some((side, summary))) => was_summarized(range, side, summary, log)
    :reading_target => @counted.rests_on(log, range)
    :reading_source(target) => @counted.rests_on(log, range) and any logged in log {
      target.is_from(logged)
        and is_whole(logged, log)
        and logged.query == :rows(range, options.row_limit + 1)
    }
    :rereading_target(_) => not @suspects.is_empty()
    :rereading_source(target) => not @suspects.is_empty() and any logged in log {
      target.is_from(logged)
        and logged.query is :rows_by_key(_)
        and every suspect in @suspects { logged.query.covers(suspect.key) }
    }
    :summarizing(none) | :splitting(_, _) | :searching(_) | :settled | :ran_out | :given_up => true
  }
}

// Whether this log would show any agreement on the key that the segment reports. It can leave out
// all that came before a verification. Until the range has been compared, only a key that was wrong
// has anything to report.
internal spec fn Segment.is_judged_by(
  self,
  key: RowKey,
  was_wrong: Bool,
  log: [Exchange],
  range: KeyRange,
  options: Options,
) -> Bool {
  @stage_rests_on(log, range, options)
    and if was_wrong or @has_compared_rows() or not (@findings.is_empty() or @is_verifying()) {
      @has_doubt_about(key) or was_seen_to_agree(key, log)
    }
}

spec fn Segment.accounts_for(self, range: KeyRange, log: [Exchange]) -> Bool {
  every key: RowKey {
    if range.has(key) { @has_doubt_about(key) or was_seen_to_agree(key, log) }
  }
}

spec fn was_sighted(suspect: Suspect, log: [Exchange]) -> Bool {
  suspect.is_repeated or was_seen_by(suspect.seen, sighting_of(suspect), log)
}

spec fn sighting_of(suspect: Suspect) -> Sighting {
  Sighting { key: suspect.key, source: suspect.source, target: suspect.target }
}

spec fn Counts.rests_on(self, log: [Exchange], range: KeyRange) -> Bool {
  was_counted(range, :source, @source, log) and was_counted(range, :target, @target, log)
}

spec fn TargetRead.is_from(self, exchange: Exchange) -> Bool {
  exchange.side is :target
    and exchange.reply.has_no_rows() == @rows.is_empty()
    and @began == exchange.began
    and @ended == exchange.ended
    and every key: RowKey {
      exchange.reply.row(key) == @rows.get(key)
        and exchange.reply.repeats(key) == @repeated.has(key)
    }
}

// Whether the log backs this segment, and has this exchange, which is of the query that it asks.
internal spec fn Segment.is_ready_for(
  self,
  exchange: Exchange,
  log: [Exchange],
  range: KeyRange,
  options: Options,
) -> Bool {
  @rests_on(log, range, options)
    and @lies_in(range)
    and @stage_is_ready_for(exchange, log, range, options)
}

// The same, of just the stage. A verification starts a new one, which needs nothing older.
internal spec fn Segment.stage_is_ready_for(
  self,
  exchange: Exchange,
  log: [Exchange],
  range: KeyRange,
  options: Options,
) -> Bool {
  @stage_rests_on(log, range, options)
    and is_logged(exchange, log)
    and @query(exchange.side, range, options) == exchange.query
    and exchange.reply.fits(exchange.query)
}

// Whether any log that backed the segment before, and has the exchange, backs it now.
spec fn Segment.needs_no_other_evidence(
  self,
  before: Segment,
  exchange: Exchange,
  options: Options,
) -> Bool {
  @stays_judged_by_its_log(before, exchange, options) and every log: List<Exchange> {
    every range: KeyRange {
      if before.is_ready_for(exchange, log, range, options) { @rests_on(log, range, options) }
    }
  }
}

// The same, of a log that may leave out all that came before a verification.
spec fn Segment.stays_judged_by_its_log(
  self,
  before: Segment,
  exchange: Exchange,
  options: Options,
) -> Bool {
  every log: List<Exchange> {
    every range: KeyRange {
      if before.stage_is_ready_for(exchange, log, range, options) {
        every key: RowKey {
          every was_wrong: Bool {
            if range.has(key) and before.is_judged_by(key, was_wrong, log, range, options) {
              @is_judged_by(key, was_wrong, log, range, options)
            }
          }
        }
      }
    }
  }
}

// Whether any log that backed the segment before backs it with a new delay.
spec fn Segment.rests_on_the_same_logs(self, before: Segment, delay: Delay) -> Bool {
  every log: List<Exchange> {
    every range: KeyRange {
      every options: Options {
        if before.rests_on(log, range, options) {
          @rests_on(log, range, Options { ..options, delay })
        }
      }
    }
  }
}

// Whether the reading that's under way is of this key.
spec fn Segment.asks_for(self, key: RowKey, range: KeyRange) -> Bool {
  if @stage is :reading_source(_) {
    range.has(key)
  } else {
    any suspect in @suspects { suspect.key == key }
  }
}

proof fn a_reply_is_evidence_enough(
  before: Segment,
  after: Segment,
  exchange: Exchange,
  options: Options,
) {
  require after.findings_follow_from(before, exchange, options)
  require after.suspects_follow_from(before, exchange, options)
  require after.overlooks_no_row(before, exchange, options), after.blames_no_row_early(before)
  require after.stage_follows_from(before, exchange, options)
  require after.holds_the_targets_reply(exchange)

  claim after.needs_no_other_evidence(before, exchange, options)

  prove every log: List<Exchange> {
    every range: KeyRange {
      if before.stage_is_ready_for(exchange, log, range, options) {
        after.stage_rests_on(log, range, options) and every key: RowKey {
          if before.is_shown_to_agree_by(key, exchange, options) and range.has(key) {
            was_seen_to_agree(key, log)
          }
        }
      }
    }
  } by {
    if before.stage_is_ready_for(exchange, log, range, options) {
      a_new_stage_is_logged(before, after, exchange, log, range, options)
      agreement_is_logged(before, exchange, log, range, options)
    }
  }

  prove every log: List<Exchange> {
    every range: KeyRange {
      if before.is_ready_for(exchange, log, range, options) { after.rests_on(log, range, options) }
    }
  } by {
    if before.is_ready_for(exchange, log, range, options) {
      prove every suspect in after.suspects {
        range.has(suspect.key) and was_sighted(suspect, log)
      } by {
        a_new_suspect_was_sighted(before, suspect, exchange, log, range, options)
      }

      prove every finding in after.findings {
        range.has(finding.key) and was_shown_wrong(finding, options.delay, log)
      } by {
        a_new_finding_was_shown_wrong(before, finding, exchange, log, range, options)
      }
    }
  }
}

proof fn a_new_stage_is_logged(
  before: Segment,
  after: Segment,
  exchange: Exchange,
  log: [Exchange],
  range: KeyRange,
  options: Options,
) {
  require before.stage_is_ready_for(exchange, log, range, options)
  require after.stage_follows_from(before, exchange, options)
  require if after.stage is :reading_source(target) | :rereading_source(target) {
    target.is_from(exchange)
  }

  claim after.stage_rests_on(log, range, options)
}

// The target's half of the reading that an exchange completes is in the log too.
proof fn a_reading_is_logged(
  before: Segment,
  key: RowKey,
  exchange: Exchange,
  log: [Exchange],
  range: KeyRange,
  options: Options,
) {
  require before.is_ready_for(exchange, log, range, options)

  claim if before.stage is :reading_source(target) | :rereading_source(target)
      and before.completes_a_reading(exchange, options)
      and not target.repeats_with(exchange.reply, key)
      and before.is_told_of(key, exchange.reply)
      and before.asks_for(key, range) {
    any logged in log {
      is_reading(logged, exchange, key, log)
        and logged.reply.row(key) == target.rows.get(key)
        and logged.began == target.began
    }
  }
}

proof fn a_new_suspect_was_sighted(
  before: Segment,
  suspect: Suspect,
  exchange: Exchange,
  log: [Exchange],
  range: KeyRange,
  options: Options,
) {
  require before.is_ready_for(exchange, log, range, options)

  claim if before.is_shown_to_differ_by(suspect, exchange, options) {
    range.has(suspect.key) and was_sighted(suspect, log)
  }

  a_reading_is_logged(before, suspect.key, exchange, log, range, options)
  if before.stage is :reading_source(target) | :rereading_source(target) {
    equal_rows_are_alike(target.rows.get(suspect.key), suspect.target)
  }
}

proof fn a_new_finding_was_shown_wrong(
  before: Segment,
  finding: Finding,
  exchange: Exchange,
  log: [Exchange],
  range: KeyRange,
  options: Options,
) {
  require before.is_ready_for(exchange, log, range, options)

  claim if before.is_shown_wrong_by(finding, exchange, options) {
    range.has(finding.key) and was_shown_wrong(finding, options.delay, log)
  }

  a_reading_is_logged(before, finding.key, exchange, log, range, options)
  if before.stage is :reading_source(target) | :rereading_source(target) {
    equal_rows_are_alike(target.rows.get(finding.key), finding.target)
  }
}

proof fn agreement_is_logged(
  before: Segment,
  exchange: Exchange,
  log: [Exchange],
  range: KeyRange,
  options: Options,
) {
  require before.stage_is_ready_for(exchange, log, range, options)

  claim every key: RowKey {
    if before.is_shown_to_agree_by(key, exchange, options) and range.has(key) {
      was_seen_to_agree(key, log)
    }
  } by {
    if before.stage is :reading_source(target) {
      prove every logged in log {
        if logged.reply.row(key) == target.rows.get(key)
            and not differ(exchange.reply.row(key), target.rows.get(key)) {
          not differ(exchange.reply.row(key), logged.reply.row(key))
        }
      } by {
        equal_rows_are_alike(logged.reply.row(key), target.rows.get(key))
      }
    }
  }
}

// A resumed segment is equal to the one that was saved, but its maps aren't known to be identical.
internal proof fn an_equal_segment_rests_on_it_too(
  segment: Segment,
  other: Segment,
  log: [Exchange],
  range: KeyRange,
  options: Options,
) {
  require segment.rests_on(log, range, options), other == segment

  claim other.rests_on(log, range, options)

  prove every at, suspect in other.suspects {
    range.has(suspect.key) and was_sighted(suspect, log)
  } by {
    equal_sightings_are_alike(
      sighting_of(segment.suspects[at]),
      sighting_of(suspect),
      suspect.seen,
      log,
    )
  }

  prove every at, finding in other.findings {
    range.has(finding.key) and was_shown_wrong(finding, options.delay, log)
  } by {
    equal_findings_are_alike(segment.findings[at], finding, options.delay, log)
  }

  an_equal_stage_rests_on_it_too(segment, other, log, range, options)
}

internal proof fn an_equal_stage_rests_on_it_too(
  segment: Segment,
  other: Segment,
  log: [Exchange],
  range: KeyRange,
  options: Options,
) {
  require segment.stage_rests_on(log, range, options), other == segment

  claim other.stage_rests_on(log, range, options)

  if segment.stage is :reading_source(saved) | :rereading_source(saved)
      and other.stage is :reading_source(resumed) | :rereading_source(resumed) {
    prove every logged in log {
      if saved.is_from(logged) { resumed.is_from(logged) }
    } by {
      prove every key: RowKey { logged.reply.row(key) == resumed.rows.get(key) } by {
        equal_rows_are_alike(resumed.rows.get(key), saved.rows.get(key))
      }
    }
  }
}
