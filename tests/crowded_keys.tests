// Checks stores that hold more copies of a key than the row limit.

import copycheck { Check, Options, Query, Row, RowKey }
import ./running { finish, report_on }
import ./tables { Table, Tables, first_page, report_on_change, rows_named, run_on }
import /src/samples { id, named }

const defaults = Options { delay: 1s }

fn copies_of(number: Int, count: Int) -> List<Row> {
  List.filled(count, rows_named("right", number, number + 1)[0])
}

test "a key with many copies is named, and doesn't hide the row that's missing after it" {
  rows = rows_named("right", 0, 1000)
  report = Tables {
    source: Table { rows },
    target: Table {
      rows: rows[..500] + copies_of(500, each(200, 300, 5000)) + rows[501..510] + rows[511..],
    },
  }.report()

  expect report.missing() == [id(510)] and report.findings.size == 1
  expect report.repeated == [id(500)] and report.undecided == [id(500)]
  expect not report.ranges(:matched).any(range => range.has(id(500)))
  expect report.ranges(:unchecked).all(range => {
    rows.all(row => row.key == id(500) or not range.has(row.key))
  })
}

test "a key's many copies may be removed within the delay, or before a retry" {
  rows = rows_named("right", 0, 600)
  sound = Tables { source: Table { rows }, target: Table { rows } }
  crowded = Tables { ..sound, target: Table { rows: rows[..5] + copies_of(5, 300) + rows[6..] } }
  early = report_on_change(defaults, crowded, sound)
  expect early.status() is :matched and early.caught_up == 1

  var check = Check(defaults)
  expect finish(edit check, (side, query) => crowded.run(side, query)).repeated == [id(5)]
  check.retry()
  expect finish(edit check, (side, query) => sound.run(side, query)).status() is :matched
}

type Few = Int where 1 <= it <= 8
type Many = Int where 2 <= it <= 70

// How many rows a store has for a key.
type Copies = nothing | one | several(Many)

type Keys = List<(Copies, Copies)> where it.size <= 40

fn Copies.count(self) -> Int {
  match self {
    :nothing => 0
    :one => 1
    :several(count) => count
  }
}

fn keys_in(query: Query) -> List<RowKey> {
  match query {
    :summary(range) | :every_nth_key(range, _) | :rows(range, _) =>
      [range.from, range.until].filter_map(end => end)
    :rows_by_key(keys) => keys.keys()
  }
}

test "however many rows each key has, and in whatever pages, every one that differs is named" (
  copies: Keys,
  row_limit: Few,
  more_pieces: Few,
  source_page: Few?,
  target_page: Few?,
  is_last_page: Bool,
) {
  var source = List<Row>(), target = List<Row>()
  for number, (in_source, in_target) in copies {
    source.grow_by(in_source.count(), named(number, "right"))
    target.grow_by(in_target.count(), named(number, "right"))
  }

  supplied = Set.of((source + target).map(row => row.key))
  options = Options { ..defaults, row_limit, fan_out: 1 + more_pieces, max_rechecks: 2 }
  report = report_on(options, (side, query) => {
    expect keys_in(query).all(key => supplied.has(key))
    expect not (query is :rows(_, limit) and limit > row_limit + 1)
    table = if side is :source { source } else { target }
    is_reversed = is_last_page and query is not :every_nth_key(_, _)
    reply = run_on(if is_reversed { table.reversed() } else { table }, query)
    page = if side is :source { source_page } else { target_page }
    if page is some(size) { first_page(reply, size) } else { reply }
  })

  expect report.undecided == report.repeated and report.caught_up == 0
  expect report.ranges(:unchecked).all(range => report.repeated.any(key => range.has(key)))
  for number, (in_source, in_target) in copies {
    pair = (in_source.count(), in_target.count())
    expect report.missing().has(id(number)) == (pair == (1, 0))
    expect report.extra().has(id(number)) == (pair == (0, 1))
    if pair.0 != pair.1 or pair.0 <= 1 {
      expect report.repeated.has(id(number)) == (max(pair.0, pair.1) > 1)
    }

    expect pair.0 == pair.1 or not report.ranges(:matched).any(range => range.has(id(number)))
  }
}

test "a key that becomes crowded during the delay doesn't keep a row that's gone from being cleared" {
  rows = rows_named("right", 0, 1) + rows_named("right", 2, 3)
  report = report_on_change(
    defaults,
    Tables { source: Table { rows }, target: Table { rows: rows_named("right", 1, 3) } },
    Tables {
      source: Table { rows },
      target: Table { rows: copies_of(0, 300) + rows[1..], cap: 1 },
    },
  )

  expect report.repeated == [id(0)] and report.undecided == [id(0)] and report.caught_up == 1
}
