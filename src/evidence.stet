// What a log of replies shows. The claims of a check are stated in these terms, which use nothing
// of its own state.

import ./key { KeyRange, RowKey }
import ./query { Exchange, Side }
import ./row { Row, Summary }
import ./suspect { Delay, Finding, differ }

pub spec fn is_logged(exchange: Exchange, log: [Exchange]) -> Bool {
  any logged in log { identical(logged, exchange) }
}

pub spec fn was_summarized(range: KeyRange, side: Side, summary: Summary, log: [Exchange]) -> Bool {
  any logged in log {
    logged.side == side and logged.query == :summary(range) and logged.reply == :summary(summary)
  }
}

// Whether a store gave a summary of the range that counted no more rows than this.
pub spec fn was_counted(range: KeyRange, side: Side, at_most: Int, log: [Exchange]) -> Bool {
  any logged in log {
    logged.side == side
      and logged.query == :summary(range)
      and logged.reply is :summary(summary)
      and summary.count <= at_most
  }
}

// Whether a reply says what its store has for this key. A range's rows do, if there's no sign that
// they were cut short. A reply by key may leave out any rows but one, so it only says that a row
// doesn't exist if it's empty.
pub spec fn tells_of(exchange: Exchange, key: RowKey, log: [Exchange]) -> Bool {
  exchange.query.covers(key) and match exchange.query {
    :rows(_, _) => is_whole(exchange, log)
    :rows_by_key(_) => exchange.reply.has_no_rows() or exchange.reply.row(key) is not none
    :summary(_) | :every_nth_key(_, _) => false
  }
}

// Whether this is a reply of a range's rows, with no sign of having been cut short.
pub spec fn is_whole(exchange: Exchange, log: [Exchange]) -> Bool {
  exchange.query is :rows(range, limit)
    and exchange.reply is :rows(rows)
    and exchange.reply.fits(exchange.query)
    and rows.size < limit
    and was_counted(range, exchange.side, rows.size, log)
}

// Whether a store was asked for this key's row, and replied with one or none.
pub spec fn reads(exchange: Exchange, side: Side, key: RowKey, log: [Exchange]) -> Bool {
  exchange.side == side and tells_of(exchange, key, log) and not exchange.reply.repeats(key)
}

// Whether a key was read from the target, and after that from the source.
pub spec fn is_reading(target: Exchange, source: Exchange, key: RowKey, log: [Exchange]) -> Bool {
  reads(target, :target, key, log)
    and reads(source, :source, key, log)
    and target.ended <= source.began
}

// Whether both stores gave the same summary of a range that has this key, or the same row for it
// among a range's rows. A reply by key never counts, since it may have left out a second copy.
pub spec fn was_seen_to_agree(key: RowKey, log: [Exchange]) -> Bool {
  any target in log {
    any source in log {
      are_equal_summaries(target, source, key)
        or is_reading(target, source, key, log)
          and is_whole(target, log)
          and is_whole(source, log)
          and not differ(source.reply.row(key), target.reply.row(key))
    }
  }
}

spec fn are_equal_summaries(target: Exchange, source: Exchange, key: RowKey) -> Bool {
  target.side is :target
    and source.side is :source
    and target.query is :summary(range)
    and range.has(key)
    and source.query == target.query
    and target.reply is :summary(_)
    and source.reply == target.reply
}

// The two rows that a reading showed for a key.
pub spec data Sighting { key: RowKey, source: Row?, target: Row? }

pub spec fn shows(target: Exchange, source: Exchange, rows: Sighting, log: [Exchange]) -> Bool {
  is_reading(target, source, rows.key, log)
    and source.reply.row(rows.key) == rows.source
    and target.reply.row(rows.key) == rows.target
}

pub spec fn was_seen_by(ended: Moment, rows: Sighting, log: [Exchange]) -> Bool {
  any target in log {
    any source in log { shows(target, source, rows, log) and source.ended == ended }
  }
}

pub spec fn was_seen_from(began: Moment, rows: Sighting, log: [Exchange]) -> Bool {
  any target in log {
    any source in log { shows(target, source, rows, log) and target.began == began }
  }
}

pub spec fn rows_of(finding: Finding) -> Sighting {
  Sighting { key: finding.key, source: finding.source, target: finding.target }
}

// Whether two readings showed the finding's rows, which differ, and the second began more than the
// delay after the first had ended.
pub spec fn was_shown_wrong(finding: Finding, delay: Delay, log: [Exchange]) -> Bool {
  rows = rows_of(finding)
  differ(finding.source, finding.target)
    and was_seen_by(finding.first_seen, rows, log)
    and was_seen_from(finding.confirmed, rows, log)
    and finding.confirmed - finding.first_seen > delay
}

// Equal rows may have their fields in different orders, so the prover has to be told this.
pub proof fn equal_rows_are_alike(a: Row?, b: Row?) {
  claim if a == b { b == a }
  claim if a == b {
    every other: Row? { (other == a) == (other == b) }
  }

  claim if a == b {
    every other: Row? { differ(other, a) == differ(other, b) }
  }
}

pub proof fn equal_sightings_are_alike(a: Sighting, b: Sighting, at: Moment, log: [Exchange]) {
  require b.key == a.key, b.source == a.source, b.target == a.target

  claim if was_seen_by(at, a, log) { was_seen_by(at, b, log) }
  claim if was_seen_from(at, a, log) { was_seen_from(at, b, log) }

  equal_rows_are_alike(b.source, a.source)
  equal_rows_are_alike(b.target, a.target)
}

pub proof fn equal_findings_are_alike(a: Finding, b: Finding, delay: Delay, log: [Exchange]) {
  require b == a, was_shown_wrong(a, delay, log)

  claim was_shown_wrong(b, delay, log)

  equal_sightings_are_alike(rows_of(a), rows_of(b), a.first_seen, log)
  equal_sightings_are_alike(rows_of(a), rows_of(b), a.confirmed, log)
}
