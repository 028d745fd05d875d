// Stores that misbehave: they may hold a key more than once, or cut their replies short.

import copycheck { Check, Options, Query, Reply, Report, Row, RowKey, Side, Summary }
import ./bench { Bench, Store }
import ./running { answer_until_idle, finish }
import /src/samples { id, named }

pub fn first_page(reply: Reply, page_size: Size) -> Reply {
  match reply {
    :rows(rows) => :rows(rows.first_items(page_size))
    :keys(keys) => :keys(keys.first_items(page_size))
    :summary(_) => reply
  }
}

// Answers from a table that has no unique index. Its rows are in the order of their keys.
pub fn run_on(table: [Row], query: Query) -> Reply {
  rows = table.filter(row => query.covers(row.key))
  match query {
    :summary(_) => :summary(Summary.of(rows))
    :every_nth_key(_, n) => {
      var keys = List<RowKey>()
      for at in n..rows.size by n { keys.push(rows[at].key) }
      :keys(keys)
    }
    :rows(_, limit) => :rows(rows.first_items(limit))
    :rows_by_key(_) => :rows(rows)
  }
}

pub fn rows_named(name: Str, from: Int, until: Int) -> List<Row> {
  List.filled_by(until - from, at => Row { ..named(from + at, name), version: name })
}

pub fn ids(from: Int, until: Int) -> List<RowKey> {
  List.filled_by(until - from, at => id(from + at))
}

// A table, and the most rows that it returns to a query by key.
pub data Table { rows: List<Row>, cap: Size? = none }

pub Table is Store {
  fn reply_to(self, query: Query) -> Reply {
    reply = run_on(@rows, query)
    if query is :rows_by_key(_) and @cap is some(cap) { first_page(reply, cap) } else { reply }
  }
}

pub data Tables { source: Table, target: Table }

pub fn Tables.run(self, side: Side, query: Query) -> Reply {
  (if side is :source { @source } else { @target }).reply_to(query)
}

pub fn Tables.bench(self, options: Options) -> Bench<Table> {
  Bench { source: @source, target: @target, check: Check(options) }
}

// 0 to 2 are altered, 3 is missing, 10 is repeated and 19 is extra. A reply by key has one row.
pub fn every_kind_of_damage() -> Tables {
  rows = rows_named("right", 0, 20)
  Tables {
    source: Table { rows: rows[..19], cap: 1 },
    target: Table {
      rows: rows_named("wrong", 0, 3) + rows[4..10] + List.filled(9, rows[10]) + rows[11..],
      cap: 1,
    },
  }
}

// Checks tables that are as `before` for the first reading, and as `after` from then on.
pub fn report_on_change(options: Options, before: Tables, after: Tables) -> Report {
  var check = Check(options)
  answer_until_idle(edit check, (side, query) => before.run(side, query))
  finish(edit check, (side, query) => after.run(side, query))
}

pub fn Tables.report(self, options: Options = Options { delay: 1s }) -> Report {
  report_on_change(options, self, self)
}
