// What a check asks of a store, and what it accepts in reply.

import ./key { KeyRange, RowKey }
import ./row { Row, Summary }

// The source is the store that's written to, and the target is its copy.
pub type Side = source | target

pub type Positive = Int where it >= 1

pub type Query =
  // Reply with the `summary` of the rows in the range.
  | summary(range: KeyRange)
  // Reply with the `keys` at positions n, 2n, 3n and so on in the range, counting from 0. They're
  // where the range will be split, so a rough sample is just as safe.
  | every_nth_key(range: KeyRange, n: Positive)
  // Reply with all the `rows` in the range, or with any `limit` of them if there are more.
  | rows(range: KeyRange, limit: Positive)
  // Reply with all the `rows` that have one of these keys.
  | rows_by_key(keys: Set<RowKey>)

// Keys and rows may be in any order.
pub type Reply = summary(Summary) | keys(List<RowKey>) | rows(List<Row>)

// Why a reply wasn't used. Each of these would otherwise hide a bad row or blame a good one.
pub type Refusal = not_needed | wrong_kind | unexpected_key(RowKey) | repeated_key(RowKey)

Refusal is Shown {
  fn text(self) -> Text {
    match self {
      :not_needed => "the check isn't waiting for a reply to this request"
      :wrong_kind => "the reply isn't of the kind that the query asks for"
      :unexpected_key(key) => "key {key} wasn't asked for; does the store order keys another way?"
      :repeated_key(key) => "more than one row has the key {key}"
    }
  }
}

pub fn Query.covers(self, key: RowKey) -> Bool {
  match self {
    :summary(range) | :every_nth_key(range, _) | :rows(range, _) => range.has(key)
    :rows_by_key(keys) => keys.has(key)
  }
}

internal fn Reply.into_summary(take self) -> Summary fails Refusal {
  :summary(summary) = take self else fail :wrong_kind
  summary
}

internal fn Reply.into_keys(take self, query: Query) -> List<RowKey> fails Refusal {
  :keys(keys) = take self else fail :wrong_kind
  if keys.first_where(key => not query.covers(key)) is some(key) { fail :unexpected_key(key) }
  keys
}

internal fn Reply.into_rows(take self, query: Query) -> Map<RowKey, Row> fails Refusal {
  claim if succeeds { (old self).holds(result) }

  :rows(rows) = take self else fail :wrong_kind
  var by_key = Map<RowKey, Row>()
  spec given = rows
  for at, row in take rows {
    invariant every key: RowKey { identical(by_key.get(key), row_in(given[..at], key)) }

    if not query.covers(row.key) { fail :unexpected_key(row.key) }
    if by_key.has(row.key) { fail :repeated_key(row.key) }
    by_key[row.key] = row
  }

  by_key
}

// Whether these are exactly the reply's rows, each under its own key.
internal spec fn Reply.holds(self, by_key: Map<RowKey, Row>) -> Bool {
  self is :rows(_) and every key: RowKey { identical(by_key.get(key), @row(key)) }
}

internal spec fn Reply.row(self, key: RowKey) -> Row? {
  if self is :rows(rows) { row_in(rows, key) } else { none }
}

spec fn row_in(rows: [Row], key: RowKey) -> Row? {
  last = rows.last() else return none
  if last.key == key { last } else { row_in(rows[..rows.size - 1], key) }
}
