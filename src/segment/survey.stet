// A survey narrows the range by summaries until its rows can be read, and then compares them.

part of segment

fn Segment.plan_survey(edit self, due: Moment?) {
  @stage = :summarizing(none)
  @survey_due = due
  @depth = 0
}

// Whether the survey can leave the other keys as they were judged. That's so in a recheck, unless
// the range is crowded, or is a piece that was only kept because its target was empty.
fn Segment.is_only_about_suspects(self) -> Bool {
  @pass is :recheck and not (@is_crowded or @suspects.is_empty())
}

fn Segment.compare_summaries(
  edit self,
  first: (Side, Summary)?,
  side: Side,
  summary: Summary,
  options: Options,
) {
  proved require @stage is :summarizing(_)

  (other_side, other) = first else {
    @stage = :summarizing((side, summary))
    return
  }

  @counted = match side {
    :source => Counts { source: summary.count, target: other.count }
    :target => Counts { source: other.count, target: summary.count }
  }

  // Summaries are also equal if both stores repeat a key.
  if summary == other and not @suspects.any(suspect => suspect.is_repeated) {
    @found_target_empty = false
    @is_crowded = false
    @verify_findings(_ => false)
    @caught_up += @suspects.count(suspect => @was_never_wrong(suspect))
    @suspects.clear()
    @end_pass()
    @stage = :settled
    return
  }

  // Once a survey has found the target empty, all of the source's rows have to be compared, even if
  // a few arrive while the range is narrowed. So only a new survey's first counts can clear that.
  is_same_survey = @depth > 0
  @found_target_empty = @counted.is_target_empty() or @found_target_empty and is_same_survey

  count = max(summary.count, other.count)
  if count <= options.row_limit {
    @stage = :reading_target
  } else if @depth < options.max_depth {
    larger = if summary.count > other.count { side } else { other_side }
    @stage = :splitting(larger, piece_size(count, options))
  } else {
    @run_out_of_depth(options)
  }
}

// Pieces of less than half the row limit would cost more in summaries than they'd save in rows.
fn piece_size(count: Size, options: Options) -> Positive {
  claim if count > options.row_limit { result < count }

  max(count.ceil_div(options.fan_out), options.row_limit.ceil_div(2))
}

// Takes a sample of the range's keys, and returns where to cut it.
fn Segment.accept_sample(edit self, take sample: List<RowKey>, query: Query) -> List<RowKey> {
  if crowded_key(sample, query) is some(key) {
    @stage = :searching(Search(key, :target, @counted.target))
    return []
  }

  @narrow()
  sample
}

fn Segment.narrow(edit self) {
  @stage = :summarizing(none)
  @depth += 1
}

// Returns the work on the keys below a cut, and on the rest.
pub fn Segment.halves(self, cut: RowKey) -> (Segment, Segment) {
  proved require @can_be_cut()

  (@piece(KeyRange { until: cut }, @caught_up), @piece(KeyRange { from: cut }, 0))
}

fn Segment.piece(self, range: KeyRange, caught_up: Size) -> Segment {
  proved require @can_be_cut()
  claim result.can_be_cut()
  claim result.is_verifying() == @is_verifying() and result.round == @round
  claim result.found_target_empty == @found_target_empty
  claim if result.has_compared_rows() { @has_compared_rows() }
  claim every key: RowKey {
    if range.has(key) {
      result.has_doubt_about(key) == @has_doubt_about(key)
        and result.once_wrong.has(key) == @once_wrong.has(key)
    }
  }

  claim every whole: KeyRange {
    every part: KeyRange {
      if @lies_in(whole) and part.is_overlap_of(whole, range) { result.lies_in(part) }
    }
  }

  claim every options: Options { result.replies_left(options) <= @replies_left(options) }
  claim every finding: Finding {
    includes(result.findings, finding) == (includes(@findings, finding) and range.has(finding.key))
  }

  claim every log: List<Exchange> {
    every whole: KeyRange {
      every part: KeyRange {
        every options: Options {
          if @rests_on(log, whole, options) and part.is_overlap_of(whole, range) {
            result.rests_on(log, part, options)
          }
        }
      }
    }
  }

  suspects = @suspects.filter(suspect => range.has(suspect.key))
  is_judged = @is_only_about_suspects() and suspects.is_empty() and not @found_target_empty
  Segment {
    ..self,
    stage: if is_judged { :settled } else { @stage },
    suspects,
    findings: @findings.filter(finding => range.has(finding.key)),
    caught_up,
    once_wrong: @once_wrong.filter(key => range.has(key)),
  }
}

// Takes one store's rows of the range. The target's are kept until the source's have come.
fn Segment.accept_rows(
  edit self,
  side: Side,
  take rows: Rows,
  began: Moment,
  ended: Moment,
  options: Options,
) {
  proved require @stage is :reading_target | :reading_source(_)

  if not @is_whole(side, rows.count, options) {
    @set_aside(side, rows.count, options)
  } else if @stage is :reading_source(target) {
    @compare_rows(target.followed_by(rows, ended), options)
  } else {
    @stage = :reading_source(TargetRead.of(rows, began, ended))
  }
}

// Whether a reply of this many rows can be taken for all that the store has in the range. With
// fewer than were counted, it may have been cut short, and with more than the limit, the range has
// grown.
fn Segment.is_whole(self, side: Side, row_count: Size, options: Options) -> Bool {
  @counted.on(side) <= row_count <= options.row_limit
}

// Sets aside a reply that may hold only some of the range's rows.
fn Segment.set_aside(edit self, side: Side, row_count: Size, options: Options) {
  counted = @counted.on(side)
  if @depth >= options.max_depth {
    @run_out_of_depth(options)
  } else if 0 < row_count < counted {
    // If the store returns pages, asking again wouldn't help, but half of the range may fit in one.
    @stage = :splitting(side, counted.ceil_div(2))
  } else {
    @narrow()
  }
}

// Stops the work, unless a row whose finding was taken back has yet to be rechecked.
fn Segment.run_out_of_depth(edit self, options: Options) {
  if @pass is :verification and @has_taken_back() {
    @schedule_recheck(options.delay)
  } else {
    @stage = :ran_out
  }
}

// Takes all of the range's rows. A recheck only looks for new suspects if the target is empty, and
// so may be getting no rows at all. Otherwise a busy range would never run out of them.
fn Segment.compare_rows(edit self, reading: Reading, options: Options) {
  proved require @stage is :reading_source(_), not reading.is_by_key
  claim @follows_from(old self, reading, options.delay)
  claim @has_compared_rows() and not @is_verifying()
  claim @found_target_empty == (reading.target.is_empty() and not reading.source.is_empty())
  claim if not (old self).has_compared_rows() {
    every key: RowKey { @has_doubt_about(key) or reading.agrees_on(key) }
  }

  claim every range: KeyRange {
    if (old self).lies_in(range)
        and every key: RowKey { range.has(key) or reading.agrees_on(key) } {
      @lies_in(range)
    }
  }

  is_target_empty = reading.target.is_empty() and not reading.source.is_empty()
  is_afresh = not @is_only_about_suspects()
  if is_afresh { @start_afresh(reading) }
  @judge_suspects(reading, options)
  @end_pass()
  if is_afresh or is_target_empty or @found_target_empty { @add_suspects(reading) }
  @found_target_empty = is_target_empty
  @plan_recheck(options)
}

// Forgets what this reading is to judge anew. A row that still differs gets a whole delay from it,
// unless it was found wrong before and is just as it was.
fn Segment.start_afresh(edit self, reading: Reading) {
  proved require @stage is :reading_source(_)
  claim every finding: Finding {
    includes(@findings, finding)
      == (includes(old @findings, finding)
        and (reading.upholds(finding) or not (old self).is_verifying()))
  }

  claim every suspect in @suspects {
    any earlier in old @suspects { identical(suspect, earlier) }
  }

  @verify_findings(finding => reading.upholds(finding))
  @suspects.retain(suspect => suspect.is_taken_back or reading.agrees_on(suspect.key))
  @is_crowded = false
}

// Makes a suspect of each row that differs, and isn't already in doubt.
fn Segment.add_suspects(edit self, reading: Reading) {
  proved require @stage is :reading_source(_), @pass is :recheck
  claim every suspect in @suspects {
    (any earlier in old @suspects { identical(suspect, earlier) })
      or reading.shows(suspect) and suspect.seen == reading.ended
  }

  claim every key: RowKey {
    @has_doubt_about(key) == ((old self).has_doubt_about(key) or not reading.agrees_on(key))
  }

  doubted = @doubted_keys()
  var suspects = reading.suspects()
  suspects.retain(suspect => not doubted.has(suspect.key))
  @suspects.append(suspects)
  @suspects.sort_with((a, b) => a.key < b.key)
}
