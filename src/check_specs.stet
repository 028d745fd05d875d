// The terms that a check's claims use.

part of check

pub spec fn Request.is_about(self, key: RowKey) -> Bool { @range.has(key) }

// What's known of a read, from the times at which it was asked for and answered.
pub spec fn Request.exchange(self, reply: Reply, now: Moment) -> Exchange {
  Exchange { side: @side, query: @query, reply, began: @asked_at, ended: max(@asked_at, now) }
}

// Whether everything that the check knows is in this log of replies.
pub spec fn Check.rests_on(self, log: [Exchange]) -> Bool {
  every index, segment in @segments.values {
    segment.rests_on(log, @segments.range(index), @options)
  }
}

pub proof fn an_equal_check_rests_on_it_too(check: Check, other: Check, log: [Exchange]) {
  require check.rests_on(log), other == check

  claim other.rests_on(log)

  prove every index, segment in other.segments.values {
    segment.rests_on(log, other.segments.range(index), other.options)
  } by {
    an_equal_segment_rests_on_it_too(
      check.segments.values[index],
      segment,
      log,
      check.segments.range(index),
      check.options,
    )
  }
}

// Whether this log is enough to show that the stores agreed on the key, should the check say so.
pub spec fn Check.is_judged_by(self, key: RowKey, was_wrong: Bool, log: [Exchange]) -> Bool {
  @segments.value_at(key).is_judged_by(key, was_wrong, log, @segments.range_at(key), @options)
}

pub spec fn Check.is_still_judged_by(self, log: [Exchange], before: Check) -> Bool {
  every key: RowKey {
    every was_wrong: Bool {
      if before.is_judged_by(key, was_wrong, log) { @is_judged_by(key, was_wrong, log) }
    }
  }
}

// Whether this log backs as much as it did before, be that the whole check or some keys' verdicts.
pub spec fn Check.is_still_backed_by(self, log: [Exchange], before: Check) -> Bool {
  @is_still_judged_by(log, before) and if before.rests_on(log) { @rests_on(log) }
}

// Whether the check needs no more replies to back it than before, and knows of the same empty
// ranges.
pub spec fn Check.has_learned_nothing_since(self, before: Check) -> Bool {
  (every log: List<Exchange> { @is_still_backed_by(log, before) })
    and every key: RowKey { @found_target_empty(key) == before.found_target_empty(key) }
}

pub proof fn an_equal_check_is_judged_alike(check: Check, other: Check) {
  require other == check

  claim every key: RowKey { other.remembers(check, key) }
  claim every key: RowKey {
    other.found_target_empty(key) == check.found_target_empty(key)
  }

  claim every log: List<Exchange> { other.is_still_judged_by(log, check) }

  prove every key: RowKey { other.segments.find(key) == check.segments.find(key) }
  prove every log: List<Exchange> {
    every index, segment in check.segments.values {
      if segment.stage_rests_on(log, check.segments.range(index), check.options) {
        other.segments.values[index].stage_rests_on(log, other.segments.range(index), other.options)
      }
    }
  } by {
    range = check.segments.range(index)
    if segment.stage_rests_on(log, range, check.options) {
      an_equal_stage_rests_on_it_too(
        segment,
        other.segments.values[index],
        log,
        range,
        check.options,
      )
    }
  }
}

pub spec fn Check.is_wrong(self, key: RowKey) -> Bool {
  any segment in @segments.values {
    any finding in segment.findings { finding.key == key }
  }
}

// Whether the key is wrong, or its finding was taken back and it hasn't been judged since.
pub spec fn Check.has_blamed(self, key: RowKey) -> Bool {
  claim if @is_wrong(key) { result }

  @segments.value_at(key).has_blamed(key)
}

// Whether `verify_again` would take up the key's range.
pub spec fn Check.would_verify(self, key: RowKey) -> Bool {
  claim if @status_of(key) is :mismatched or @has_blamed(key) { result }

  @segments.value_at(key).can_be_verified()
}

// Whether the key was blamed at some call of `verify_again`.
pub spec fn Check.was_wrong(self, key: RowKey) -> Bool {
  @segments.value_at(key).once_wrong.has(key)
}

// How many times the key's range has been taken up again. A request is only needed in its own
// round.
pub spec fn Check.round_of(self, key: RowKey) -> Int { @segments.value_at(key).round }

// Whether the key counts as once wrong just if it did before, and its round hasn't gone back.
pub spec fn Check.remembers(self, before: Check, key: RowKey) -> Bool {
  @was_wrong(key) == before.was_wrong(key) and @round_of(key) >= before.round_of(key)
}

pub spec fn Check.has_found(self, finding: Finding) -> Bool {
  any segment in @segments.values { includes(segment.findings, finding) }
}

// Whether the caller has asked to verify the key's range again, and no replies have judged it yet.
pub spec fn Check.is_verifying(self, key: RowKey) -> Bool { @segments.value_at(key).is_verifying() }

// Whether the source has rows in the key's range and the target none, at the look that this reply
// completes. It's none if the reply doesn't complete a look at that range.
pub spec fn Check.is_target_empty_at(
  self,
  key: RowKey,
  request: Request,
  reply: Reply,
  now: Moment,
) -> Bool? {
  if not request.is_about(key) { return none }
  @segments.value_at(key).is_target_empty_at(request.exchange(reply, now), @options)
}

pub spec fn Check.found_target_empty(self, key: RowKey) -> Bool {
  claim if result { @status_of(key) is not :matched }

  @segments.value_at(key).found_target_empty
}

pub spec fn Check.was_given_up_on(self, key: RowKey) -> Bool {
  @segments.value_at(key).stage is :given_up
}

pub spec fn Check.suspects(self, key: RowKey) -> Bool {
  any segment in @segments.values {
    any suspect in segment.suspects { suspect.key == key }
  }
}

// Whether the check still needs a reply to this request.
pub spec fn Check.awaits(self, request: Request) -> Bool {
  any index, segment in @segments.values {
    @segments.range(index) == request.range
      and segment.query(request.side, request.range, @options) == request.query
      and segment.not_before() == request.not_before
      and segment.round == request.round
      and segment.waits_until(request.asked_at) is none
  }
}

pub spec fn Check.may_recheck(self, range: KeyRange) -> Bool {
  any index, segment in @segments.values {
    @segments.range(index) == range and segment.may_recheck()
  }
}

spec fn Check.can_be_cut_at(self, key: RowKey) -> Bool { @segments.value_at(key).can_be_cut() }

pub spec fn Check.has_work_at(self, now: Moment) -> Bool {
  any segment in @segments.values { segment.is_due_at(now) }
}

// The most replies that the check may still accept about ranges that have this key.
pub spec fn Check.replies_left(self, key: RowKey) -> Int {
  claim result >= 0

  @segments.value_at(key).replies_left(@options)
}
