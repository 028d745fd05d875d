// What one reply shows, and how it may change a segment.

part of segment

// Whether this segment is ready for the reply to a query of this kind, asked when this one was.
internal spec fn Segment.awaits(self, exchange: Exchange) -> Bool {
  query = exchange.query
  @needs(exchange.side) and @waits_until(exchange.began) is none and match @stage {
    :summarizing(_) => query is :summary(_)
    :splitting(_, _) => query is :every_nth_key(_, _)
    :searching(search) => if search.halvings == 0 {
      query is :rows(_, _)
    } else {
      query is :every_nth_key(_, _)
    }
    :reading_target | :reading_source(_) => query is :rows(_, _)
    :rereading_target(_) | :rereading_source(_) => query is :rows_by_key(_)
    :settled | :ran_out | :given_up => false
  }
}

// Whether the exchange shows each new finding to be wrong. Only a verification drops a finding, as
// it ends, and only if its replies show something else.
spec fn Segment.findings_follow_from(
  self,
  before: Segment,
  exchange: Exchange,
  options: Options,
) -> Bool {
  (if @is_verifying() {
    before.is_verifying() and every finding in before.findings { includes(@findings, finding) }
  })
    and (every finding in before.findings {
      includes(@findings, finding)
        or before.is_verifying() and before.is_shown_outdated_by(finding, exchange, options)
    })
    and every finding in @findings {
      includes(before.findings, finding) or before.is_shown_wrong_by(finding, exchange, options)
    }
}

// Whether each suspect is an earlier one, a row that the exchange shows to differ, or a crowded
// key.
spec fn Segment.suspects_follow_from(
  self,
  before: Segment,
  exchange: Exchange,
  options: Options,
) -> Bool {
  every suspect in @suspects {
    (any earlier in before.suspects { suspect.is_from(earlier) })
      or before.is_shown_to_differ_by(suspect, exchange, options)
      or before.stage is :searching(search)
        and suspect.key == search.crowded
        and suspect.is_repeated
  }
}

// Whether no row that differs is overlooked, or forgotten before it's seen to agree.
spec fn Segment.overlooks_no_row(
  self,
  before: Segment,
  exchange: Exchange,
  options: Options,
) -> Bool {
  (if before.has_compared_rows() { @has_compared_rows() })
    and (if @has_compared_rows() and not before.has_compared_rows() {
      every key: RowKey {
        @has_doubt_about(key) or before.is_shown_to_agree_by(key, exchange, options)
      }
    })
    and every key: RowKey {
      if before.has_doubt_about(key) and not @has_doubt_about(key) {
        before.is_shown_to_agree_by(key, exchange, options)
      }
    }
}

// Whether no row is blamed before the others have been compared. A verification that ends without
// comparing them keeps no finding.
spec fn Segment.blames_no_row_early(self, before: Segment) -> Bool {
  if @has_compared_rows() or @is_verifying() { return true }
  if before.is_verifying() { return @findings.is_empty() }
  identical(@findings, before.findings) and if @has_taken_back() { before.has_taken_back() }
}

// Whether an empty target is noted. Only another look can clear that.
spec fn Segment.notes_an_empty_target(
  self,
  before: Segment,
  exchange: Exchange,
  options: Options,
) -> Bool {
  is_empty = before.is_target_empty_at(exchange, options) else before.found_target_empty
  if is_empty { @found_target_empty }
}

// Whether it still holds only its range's keys, and is only to be cut at those.
spec fn Segment.keeps_to_its_range(
  self,
  before: Segment,
  exchange: Exchange,
  cuts: [RowKey],
  options: Options,
) -> Bool {
  every range: KeyRange {
    if before.lies_in(range) and before.query(exchange.side, range, options) == exchange.query {
      @lies_in(range) and every cut in cuts { range.has(cut) }
    }
  }
}

// Whether anything that's kept for the second half of a reading is what the target replied.
spec fn Segment.holds_the_targets_reply(self, exchange: Exchange) -> Bool {
  if @stage is :reading_source(target) | :rereading_source(target) {
    exchange.side is :target
      and exchange.reply.holds(target.rows, target.repeated)
      and exchange.reply.has_no_rows() == target.rows.is_empty()
      and target.began == exchange.began
      and target.ended == exchange.ended
  }
}

// Whether all that this stage holds is from the stage before it, or from the exchange.
spec fn Segment.stage_follows_from(
  self,
  before: Segment,
  exchange: Exchange,
  options: Options,
) -> Bool {
  match @stage {
    :summarizing(some((side, summary))) => before.stage is :summarizing(_)
      and side == exchange.side
      and exchange.reply == :summary(summary)
    :reading_target => before.stage is :summarizing(some((side, first)))
      and side != exchange.side
      and exchange.reply is :summary(second)
      and @counted.on(side) == first.count
      and @counted.on(exchange.side) == second.count
    :reading_source(_) => before.stage is :reading_target
      and @counted == before.counted
      and exchange.reply is :rows(rows)
      and @counted.target <= rows.size <= options.row_limit
    :rereading_target(_) => not @suspects.is_empty()
    :rereading_source(_) =>
      before.stage is :rereading_target(_) and identical(@suspects, before.suspects)
    :summarizing(none) | :splitting(_, _) | :searching(_) | :settled | :ran_out | :given_up => true
  }
}

// Whether a reading accounts for every change to the findings and the suspects.
spec fn Segment.follows_from(self, before: Segment, reading: Reading, delay: Delay) -> Bool {
  (every finding in before.findings {
    includes(@findings, finding) or before.is_verifying() and not reading.upholds(finding)
  })
    and (every finding in @findings {
      includes(before.findings, finding)
        or finding.outlasted(delay) and any earlier in before.suspects {
          finding.confirms(earlier, reading) and reading.can_judge(earlier)
        }
    })
    and (every suspect in @suspects {
      (any earlier in before.suspects { suspect.is_from(earlier) })
        or reading.shows(suspect)
          and suspect.seen == reading.ended
          and (not reading.is_by_key or any earlier in before.suspects {
            earlier.key == suspect.key and reading.can_judge(earlier)
          })
    })
    and every key: RowKey {
      if before.has_doubt_about(key) {
        @has_doubt_about(key) or reading.agrees_on(key) and not reading.is_by_key
      }
    }
}

spec fn TargetRead.agrees_with(self, source: Reply, key: RowKey) -> Bool {
  not (differ(source.row(key), @rows.get(key)) or @repeats_with(source, key))
}

spec fn TargetRead.repeats_with(self, source: Reply, key: RowKey) -> Bool {
  @repeated.has(key) or source.repeats(key)
}

// Whether this exchange completes two equal summaries, or a reading of the range in which the key's
// rows agree. A reply by key never does.
spec fn Segment.is_shown_to_agree_by(
  self,
  key: RowKey,
  exchange: Exchange,
  options: Options,
) -> Bool {
  match @stage {
    :summarizing(some((side, summary))) =>
      side != exchange.side and exchange.reply == :summary(summary)
    :reading_source(target) =>
      @completes_a_reading(exchange, options) and target.agrees_with(exchange.reply, key)
    else => false
  }
}

// Whether the source has rows and the target none, at the look that this exchange completes, if it
// completes one. A look is both stores' summaries of the range, or a reading of it.
internal spec fn Segment.is_target_empty_at(self, exchange: Exchange, options: Options) -> Bool? {
  match @stage {
    :summarizing(some((side, first))) if exchange.reply is :summary(second) => match side {
      :source => first.count > 0 and second.count == 0
      :target => second.count > 0 and first.count == 0
    }
    :reading_source(target) if @completes_a_reading(exchange, options) =>
      target.rows.is_empty() and not exchange.reply.has_no_rows()
    else => none
  }
}

// Whether this exchange shows that the stores agree on a wrong row, that either holds something
// else for it, or that its key is repeated.
spec fn Segment.is_shown_outdated_by(
  self,
  finding: Finding,
  exchange: Exchange,
  options: Options,
) -> Bool {
  key = finding.key
  match @stage {
    :reading_source(target) => @completes_a_reading(exchange, options)
      and (exchange.reply.row(key) != finding.source
        or target.rows.get(key) != finding.target
        or target.repeats_with(exchange.reply, key))
    :searching(search) => search.crowded == key
    else => @is_shown_to_agree_by(key, exchange, options)
  }
}

// Whether neither half of the reading that this reply completes can have left out the key's row.
spec fn Segment.is_told_of(self, key: RowKey, source: Reply) -> Bool {
  if @stage is :rereading_source(target) {
    (target.rows.has(key) or target.rows.is_empty())
      and (source.row(key) is not none or source.has_no_rows())
  }
}

// Whether this is the source's half of a reading, begun after the target's had ended.
spec fn Segment.completes_a_reading(self, exchange: Exchange, options: Options) -> Bool {
  @stage is :reading_source(target) | :rereading_source(target)
    and exchange.side is :source
    and exchange.began >= target.ended
    and exchange.reply is :rows(rows)
    and (@stage is :rereading_source(_) or @counted.source <= rows.size <= options.row_limit)
}

// Whether the suspect's rows are the ones in the reading that this exchange completes.
spec fn Segment.is_shown_to_differ_by(
  self,
  suspect: Suspect,
  exchange: Exchange,
  options: Options,
) -> Bool {
  @stage is :reading_source(target) | :rereading_source(target)
    and @completes_a_reading(exchange, options)
    and exchange.reply.row(suspect.key) == suspect.source
    and target.rows.get(suspect.key) == suspect.target
    and suspect.is_repeated == target.repeats_with(exchange.reply, suspect.key)
    and (suspect.is_repeated or @is_told_of(suspect.key, exchange.reply))
    and suspect.seen == exchange.ended
    and (@stage is :reading_source(_) or any earlier in @suspects { earlier.key == suspect.key })
}

// Whether the finding's rows are a suspect's, and were read again from each side after the delay.
spec fn Segment.is_shown_wrong_by(
  self,
  finding: Finding,
  exchange: Exchange,
  options: Options,
) -> Bool {
  @stage is :reading_source(target) | :rereading_source(target)
    and @completes_a_reading(exchange, options)
    and @is_told_of(finding.key, exchange.reply)
    and exchange.reply.row(finding.key) == finding.source
    and target.rows.get(finding.key) == finding.target
    and not target.repeats_with(exchange.reply, finding.key)
    and target.began == finding.confirmed
    and finding.outlasted(options.delay)
    and any suspect in @suspects { finding.began_as(suspect) }
}
