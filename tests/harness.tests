// Stores that misbehave, and a loop that runs a check on them.

import copycheck { Check, Options, Query, Reply, Report, Row, RowKey, Side, Summary }

// A check that takes more replies than this is taken to go on forever.
const reply_limit = 100_000

pub fn report_on(options: Options, run: fn(Side, Query) -> Reply) -> Report {
  var check = Check(options)
  finish(edit check, run)
}

pub fn finish(edit check: Check, run: fn(Side, Query) -> Reply) -> Report {
  var now = Moment.epoch()
  for _ in 0..reply_limit {
    match check.next(now, limit: 1) {
      :ask(requests) => check.answer(requests[0], run(requests[0].side, requests[0].query), now)
      :wait_until(due) => now = due
      :done => return check.report()
    }
  }

  panic("the check didn't end")
}

pub fn first_page(reply: Reply, page_size: Size) -> Reply {
  match reply {
    :rows(rows) => :rows(rows.first_items(page_size))
    :keys(keys) => :keys(keys.first_items(page_size))
    :summary(_) => reply
  }
}

// Answers from a table that has no unique index. Its rows are in the order of their keys.
pub fn run_on(table: [Row], query: Query) -> Reply {
  rows = table.filter(row => query.covers(row.key))
  match query {
    :summary(_) => :summary(Summary.of(rows))
    :every_nth_key(_, n) => {
      var keys = List<RowKey>()
      for at in n..rows.size by n { keys.push(rows[at].key) }
      :keys(keys)
    }
    :rows(_, limit) => :rows(rows.first_items(limit))
    :rows_by_key(_) => :rows(rows)
  }
}
