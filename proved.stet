// Laws that span several calls. This file is only here for its proofs.

import ./src/check { Check }
import ./src/key { RowKey }
import ./src/row { Row }
import ./src/suspect { Delay, Reading }

// A resumed check is the one that was saved, so it has all the same work left to do.
pub proof fn resuming_skips_nothing(check: Check) { claim Check.resume(check.save()) == check }

// One state of a row in the source, and how long it lasted. The row is none while it doesn't exist.
pub data Period { row: Row?, from: Moment, until: Moment }

// Whether these could be periods of one row's history. They don't overlap, and the row never
// returns to an earlier value, which is what a version ensures. It may be deleted more than once.
spec fn are_of_one_history(a: Period, b: Period) -> Bool {
  identical(a, b) or (a.until <= b.from or b.until <= a.from) and (a.row is none or a.row != b.row)
}

// When each side of a reading was really read, and which period of the source's history it saw.
pub data Timing { target_at: Moment, target: Period, source_at: Moment, source: Period }

// The source shows its current row, and the target one that was current at most `delay` ago.
spec fn is_healthy(reading: Reading, timing: Timing, key: RowKey, delay: Delay) -> Bool {
  reading.began <= timing.target_at <= timing.source_at <= reading.ended
    and identical(reading.source.get(key), timing.source.row)
    and timing.source.from <= timing.source_at < timing.source.until
    and identical(reading.target.get(key), timing.target.row)
    and timing.target.from <= timing.target_at
    and timing.target_at - timing.target.until <= delay
}

// However the source is written to, a target that's only behind by the delay is never blamed.
pub proof fn a_write_in_transit_is_not_damage(
  first: Reading,
  first_timing: Timing,
  later: Reading,
  later_timing: Timing,
  key: RowKey,
  delay: Delay,
) {
  require is_healthy(first, first_timing, key, delay), is_healthy(later, later_timing, key, delay)
  require are_of_one_history(first_timing.source, later_timing.source)
  require are_of_one_history(first_timing.target, later_timing.target)
  require are_of_one_history(first_timing.source, later_timing.target)

  claim every suspect in first.suspects() {
    if suspect.key == key { suspect.judge(later, delay) is not :wrong(_) }
  } by {
    if suspect.key == key {
      equality_carries_over(first_timing.source.row, suspect.source, later_timing.source.row)
      equality_carries_over(first_timing.target.row, suspect.target, later_timing.target.row)
    }
  }
}

proof fn equality_carries_over(a: Row?, shared: Row?, b: Row?) {
  claim if a == shared and b == shared { a == b }
}
