// What a check asks of a store, and what it accepts in reply.

import ./key { KeyRange, RowKey }
import ./row { Row, Summary }

// The source is the store that's written to, and the target is its copy.
pub type Side = source | target

pub type Positive = Int where it >= 1

pub type Query =
  // Reply with the `summary` of the rows in the range.
  | summary(range: KeyRange)
  // Reply with the `keys` at positions n, 2n, 3n and so on in the range, counting from 0. They're
  // where the range will be split, so a rough sample is just as safe.
  | every_nth_key(range: KeyRange, n: Positive)
  // Reply with all the `rows` in the range, or with any `limit` of them if there are more.
  | rows(range: KeyRange, limit: Positive)
  // Reply with the `rows` that have one of these keys. You may leave out some, but not all of them.
  | rows_by_key(keys: Set<RowKey>)

// Keys and rows may be in any order.
pub type Reply = summary(Summary) | keys(List<RowKey>) | rows(List<Row>)

// Why a reply wasn't used. Each of these would otherwise hide a bad row or blame a good one.
pub type Refusal = not_needed | wrong_kind | unexpected_key(RowKey)

Refusal is Shown {
  fn text(self) -> Text {
    match self {
      :not_needed => "the check isn't waiting for a reply to this request"
      :wrong_kind => "the reply isn't of the kind that the query asks for"
      :unexpected_key(key) => "key {key} wasn't asked for; does the store order keys another way?"
    }
  }
}

pub fn Query.covers(self, key: RowKey) -> Bool {
  match self {
    :summary(range) | :every_nth_key(range, _) | :rows(range, _) => range.has(key)
    :rows_by_key(keys) => keys.has(key)
  }
}

// Whether a reply is of the kind that the query asks for, and has only keys that it asks about.
pub spec fn Reply.fits(self, query: Query) -> Bool {
  match self {
    :summary(_) => query is :summary(_)
    :keys(keys) => query is :every_nth_key(_, _) and every key in keys { query.covers(key) }
    :rows(rows) => query is :rows(_, _) | :rows_by_key(_)
      and every row in rows { query.covers(row.key) }
  }
}

internal fn Reply.into_summary(take self) -> Summary fails Refusal {
  :summary(summary) = take self else fail :wrong_kind
  summary
}

internal fn Reply.into_keys(take self, query: Query) -> List<RowKey> fails Refusal {
  :keys(keys) = take self else fail :wrong_kind
  if keys.first_where(key => not query.covers(key)) is some(key) { fail :unexpected_key(key) }
  keys
}

// A reply's rows. If several have one key, `by_key` has the last, and `count` includes them all.
internal data Rows { by_key: Map<RowKey, Row>, repeated: Set<RowKey>, count: Size }

internal fn Reply.into_rows(take self, query: Query) -> Rows fails Refusal {
  claim succeeds == (old self is :rows(all) and every row in all { query.covers(row.key) })
  claim if succeeds { (old self).holds(result.by_key, result.repeated) }
  claim if succeeds { old self is :rows(all) and result.count == all.size }
  claim if succeeds { (old self).has_no_rows() == result.by_key.is_empty() }
  claim if succeeds {
    every key: RowKey {
      if result.by_key.has(key) or result.repeated.has(key) { query.covers(key) }
    }
  }

  :rows(rows) = take self else fail :wrong_kind
  count = rows.size
  var by_key = Map<RowKey, Row>(), repeated = Set<RowKey>()
  spec given = rows
  for at, row in take rows {
    invariant by_key.is_empty() == (at == 0)
    invariant every key: RowKey { identical(by_key.get(key), row_in(given[..at], key)) }
    invariant every key: RowKey { by_key.has(key) == (copies_in(given[..at], key) > 0) }
    invariant every key: RowKey { repeated.has(key) == (copies_in(given[..at], key) > 1) }

    if not query.covers(row.key) { fail :unexpected_key(row.key) }
    if by_key.has(row.key) { repeated.add(row.key) }
    by_key[row.key] = row
  }

  Rows { by_key, repeated, count }
}

// Whether these are exactly the reply's rows, each under its own key, and the keys that it repeats.
internal spec fn Reply.holds(self, by_key: Map<RowKey, Row>, repeated: Set<RowKey>) -> Bool {
  self is :rows(_) and every key: RowKey {
    identical(by_key.get(key), @row(key)) and repeated.has(key) == @repeats(key)
  }
}

internal spec fn Reply.has_no_rows(self) -> Bool { self is :rows(rows) and rows.is_empty() }

internal spec fn Reply.repeats(self, key: RowKey) -> Bool {
  self is :rows(rows) and copies_in(rows, key) > 1
}

spec fn copies_in(rows: [Row], key: RowKey) -> Int { rows.count(row => row.key == key) }

internal spec fn Reply.row(self, key: RowKey) -> Row? {
  if self is :rows(rows) { row_in(rows, key) } else { none }
}

spec fn row_in(rows: [Row], key: RowKey) -> Row? {
  claim result is none or any row in rows { row.key == key }

  last = rows.last() else return none
  if last.key == key { last } else { row_in(rows[..rows.size - 1], key) }
}

// A query and its reply. The store was read between the two times.
pub data Exchange { side: Side, query: Query, reply: Reply, began: Moment, ended: Moment }
