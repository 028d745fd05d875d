// Why a write in transit isn't blamed. This describes the stores as they really are, which a check
// never sees, and is only here for its proofs.

import ./evidence { equal_rows_are_alike, rows_of, shows, tells_of, was_shown_wrong }
import ./key { RowKey }
import ./query { Exchange, Side }
import ./row { Row }
import ./suspect { Delay, Finding, differ }

// A row's fields, or none if there's no such row.
pub type Contents = Map<Text, Text?>?

// What one write left in the source's row, and how long that lasted. A later write may leave the
// same fields again.
pub data Period { contents: Contents, from: Moment, until: Moment }

// When a store was really read, and which period of one row's history it showed.
pub data Truth { read_at: Moment, period: Period }

// The source shows its current fields, and the target some that were current at most `delay` ago.
spec fn is_in_step(exchange: Exchange, truth: Truth, key: RowKey, delay: Delay) -> Bool {
  exchange.began <= truth.read_at <= exchange.ended
    and exchange.reply.row(key)?.fields == truth.period.contents
    and truth.period.from <= truth.read_at
    and match exchange.side {
      :source => truth.read_at < truth.period.until
      :target => truth.read_at - truth.period.until <= delay
    }
}

// Whether every read of this key fits one history of it. `truths` has an item for each exchange.
pub spec fn is_healthy(key: RowKey, delay: Delay, log: [Exchange], truths: [Truth]) -> Bool {
  truths.size == log.size
    and (every at, exchange in log {
      if tells_of(exchange, key, log) { is_in_step(exchange, truths[at], key, delay) }
    })
    and every a in truths {
      every b in truths { are_of_one_history(a.period, b.period) }
    }
}

spec fn are_of_one_history(a: Period, b: Period) -> Bool {
  identical(a, b) or a.until <= b.from or b.until <= a.from
}

// Whether a store returns the same row twice only if both times it's showing the same write. A
// version of its own ensures that. A deleted row has no version, so nothing is asked of those.
pub spec fn has_versions(side: Side, key: RowKey, log: [Exchange], truths: [Truth]) -> Bool {
  truths.size == log.size and every i, a in log {
    every j, b in log {
      if a.side == side
          and b.side == side
          and tells_of(a, key, log)
          and tells_of(b, key, log)
          and a.reply.row(key) is not none
          and a.reply.row(key) == b.reply.row(key) {
        identical(truths[i].period, truths[j].period)
      }
    }
  }
}

// Whether neither of a finding's rows is from a store that has versions.
spec fn is_unversioned(finding: Finding, log: [Exchange], truths: [Truth]) -> Bool {
  (finding.source is none or not has_versions(:source, finding.key, log, truths))
    and (finding.target is none or not has_versions(:target, finding.key, log, truths))
}

// If either store held the row unchanged between the two readings, the target's second read showed
// the very write that the source's first did, so the two can't differ.
pub proof fn a_healthy_row_with_a_version_is_not_blamed(
  finding: Finding,
  delay: Delay,
  log: [Exchange],
  truths: [Truth],
) {
  require was_shown_wrong(finding, delay, log), is_healthy(finding.key, delay, log, truths)

  claim is_unversioned(finding, log, truths)

  rows = rows_of(finding)
  prove every t1, first_target in log {
    every s1, first_source in log {
      every t2, later_target in log {
        every s2, later_source in log {
          if shows(first_target, first_source, rows, log)
              and shows(later_target, later_source, rows, log)
              and later_target.began - first_source.ended > delay {
            is_unversioned(finding, log, truths)
          }
        }
      }
    }
  } by {
    if shows(first_target, first_source, rows, log)
        and shows(later_target, later_source, rows, log)
        and later_target.began - first_source.ended > delay {
      two_readings(finding, delay, log, truths, t1, s1, t2, s2)
    }
  }
}

// The target was read at `t1` and `t2` in the log, and the source at `s1` and `s2`.
proof fn two_readings(
  finding: Finding,
  delay: Delay,
  log: [Exchange],
  truths: [Truth],
  t1: Int,
  s1: Int,
  t2: Int,
  s2: Int,
) {
  require 0 <= t1 < log.size, 0 <= s1 < log.size, 0 <= t2 < log.size, 0 <= s2 < log.size
  require is_healthy(finding.key, delay, log, truths)
  require shows(log[t1], log[s1], rows_of(finding), log),
    shows(log[t2], log[s2], rows_of(finding), log)
  require log[t2].began - log[s1].ended > delay

  claim is_unversioned(finding, log, truths)

  key = finding.key
  equal_rows_are_alike(log[s2].reply.row(key), finding.source)
  equal_rows_are_alike(log[t2].reply.row(key), finding.target)
  one_write_cannot_differ(
    finding,
    log[s1].reply.row(key),
    log[t2].reply.row(key),
    truths[s1].period.contents,
  )
  prove is_in_step(log[t2], truths[t2], key, delay) and is_in_step(log[s2], truths[s2], key, delay)

  // The source's first read and the target's second show one write, or two that don't overlap.
  prove are_of_one_history(truths[s1].period, truths[t2].period)

  // The rows differ, so these are two writes. A version in either store would make them one.
  prove not identical(truths[s1].period, truths[t2].period)
}

proof fn one_write_cannot_differ(finding: Finding, source: Row?, target: Row?, contents: Contents) {
  claim not (source == finding.source
    and target == finding.target
    and source?.fields == contents
    and target?.fields == contents)

  equal_rows_are_alike(target, finding.target)
  prove if source?.fields == contents and target?.fields == contents { not differ(source, target) }
}
