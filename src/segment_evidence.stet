// What has to be in the log of replies for a segment to be in the state that it's in.

part of segment

internal spec fn Segment.rests_on(
  self,
  log: [Exchange],
  range: KeyRange,
  options: Options,
) -> Bool {
  @stage_rests_on(log, range, options)
    and (every suspect in @suspects { range.has(suspect.key) and was_sighted(suspect, log) })
    and (every finding in @findings {
      range.has(finding.key) and was_shown_wrong(finding, options.delay, log)
    })
    and if @has_compared_rows() { @accounts_for(range, log) } else { @findings.is_empty() }
}

spec fn Segment.stage_rests_on(self, log: [Exchange], range: KeyRange, options: Options) -> Bool {
  match @stage {
    :summarizing(some((side, summary))) => was_summarized(range, side, summary, log)
    :reading_target => @counted.rests_on(log, range)
    :reading_source(target) => @counted.rests_on(log, range) and any logged in log {
      target.is_from(logged, log) and logged.query == :rows(range, options.row_limit + 1)
    }
    :rereading_source(target) => any logged in log {
      target.is_from(logged, log)
        and every suspect in @suspects { logged.query.covers(suspect.key) }
    }
    :summarizing(none) | :splitting(_, _) | :rereading_target(_) | :settled | :given_up => true
  }
}

spec fn Segment.has_compared_rows(self) -> Bool {
  @stage is :rereading_target(_) | :rereading_source(_) | :settled or not @suspects.is_empty()
}

spec fn Segment.accounts_for(self, range: KeyRange, log: [Exchange]) -> Bool {
  every key: RowKey {
    if range.has(key) { @has_doubt_about(key) or was_seen_to_agree(key, log) }
  }
}

spec fn was_sighted(suspect: Suspect, log: [Exchange]) -> Bool {
  rows = Sighting { key: suspect.key, source: suspect.source, target: suspect.target }
  suspect.is_repeated or was_seen_by(suspect.seen, rows, log)
}

spec fn Counts.rests_on(self, log: [Exchange], range: KeyRange) -> Bool {
  was_counted(range, :source, @source, log) and was_counted(range, :target, @target, log)
}

spec fn TargetRead.is_from(self, exchange: Exchange, log: [Exchange]) -> Bool {
  exchange.side is :target
    and is_whole(exchange, log)
    and exchange.reply.holds(@rows, @repeated)
    and @began == exchange.began
    and @ended == exchange.ended
}

// Whether the log backs this segment, and has this exchange, which is of the query that it asks.
internal spec fn Segment.is_ready_for(
  self,
  exchange: Exchange,
  log: [Exchange],
  range: KeyRange,
  options: Options,
) -> Bool {
  @rests_on(log, range, options)
    and is_logged(exchange, log)
    and @query(exchange.side, range, options) == exchange.query
    and exchange.reply.fits(exchange.query)
}

// Whether the reading that's under way is of this key.
spec fn Segment.asks_for(self, key: RowKey, range: KeyRange) -> Bool {
  if @stage is :reading_source(_) {
    range.has(key)
  } else {
    any suspect in @suspects { suspect.key == key }
  }
}

// The target's half of the reading that an exchange completes is in the log too.
proof fn a_reading_is_logged(
  before: Segment,
  key: RowKey,
  exchange: Exchange,
  log: [Exchange],
  range: KeyRange,
  options: Options,
) {
  require before.is_ready_for(exchange, log, range, options)

  claim if before.stage is :reading_source(target) | :rereading_source(target)
      and before.completes_a_reading(exchange, options)
      and not target.repeats_with(exchange.reply, key)
      and before.asks_for(key, range) {
    any logged in log {
      is_reading(logged, exchange, key, log)
        and identical(logged.reply.row(key), target.rows.get(key))
        and logged.began == target.began
    }
  }
}

proof fn a_new_suspect_was_sighted(
  before: Segment,
  suspect: Suspect,
  exchange: Exchange,
  log: [Exchange],
  range: KeyRange,
  options: Options,
) {
  require before.is_ready_for(exchange, log, range, options)

  claim if before.is_shown_to_differ_by(suspect, exchange, options) {
    range.has(suspect.key) and was_sighted(suspect, log)
  }

  a_reading_is_logged(before, suspect.key, exchange, log, range, options)
}

proof fn a_new_finding_was_shown_wrong(
  before: Segment,
  finding: Finding,
  exchange: Exchange,
  log: [Exchange],
  range: KeyRange,
  options: Options,
) {
  require before.is_ready_for(exchange, log, range, options)

  claim if before.is_shown_wrong_by(finding, exchange, options) {
    range.has(finding.key) and was_shown_wrong(finding, options.delay, log)
  }

  a_reading_is_logged(before, finding.key, exchange, log, range, options)
}

proof fn agreement_is_logged(
  before: Segment,
  exchange: Exchange,
  log: [Exchange],
  range: KeyRange,
  options: Options,
) {
  require before.is_ready_for(exchange, log, range, options)

  claim every key: RowKey {
    if before.stage is :summarizing(_)
        and before.is_shown_to_match_by(exchange)
        and range.has(key) {
      was_seen_to_agree(key, log)
    }
  }

  claim every key: RowKey {
    if before.stage is :reading_source(target) | :rereading_source(target)
        and before.completes_a_reading(exchange, options)
        and target.agrees_with(exchange.reply, key)
        and before.asks_for(key, range) {
      was_seen_to_agree(key, log)
    }
  } by {
    a_reading_is_logged(before, key, exchange, log, range, options)
  }
}
