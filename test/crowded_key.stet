// Checks a target that holds one key a billion times, and has lost a row just after it. The rows
// are worked out from their positions, so a query that asked for all of the copies would not fit.

import copycheck { Check, KeyRange, Options, Query, Reply, Row, RowKey, Side, Summary }

const row_count = 1000
const crowded = 500
const lost = 510

fn copies_of(side: Side, id: Int) -> Int {
  if side is :source {
    1
  } else if id == crowded {
    1_000_000_000
  } else if id == lost {
    0
  } else {
    1
  }
}

fn row_of(id: Int) -> Row { Row { key: RowKey.of_int(id), fields: Map() } }

fn run(side: Side, query: Query) -> Reply {
  ids = List.filled_by(row_count, id => id).filter(id => query.covers(RowKey.of_int(id)))
  match query {
    :summary(_) => :summary(Summary {
      count: ids.sum(id => copies_of(side, id)),
      fingerprint: "{ids.sum(id => id * copies_of(side, id))}",
    })
    :every_nth_key(_, n) => {
      var keys = List<RowKey>(), passed = 0
      for id in ids {
        passed += copies_of(side, id)
        while (keys.size + 1) * n < passed { keys.push(RowKey.of_int(id)) }
      }

      :keys(keys)
    }
    :rows(_, limit) => {
      var rows = List<Row>()
      for id in ids {
        rows.grow_by(min(copies_of(side, id), limit - rows.size), row_of(id))
      }

      :rows(rows)
    }
    :rows_by_key(keys) => {
      if keys.has(RowKey.of_int(crowded)) { panic("every copy was asked for") }
      :rows(ids.filter(id => copies_of(side, id) > 0).map(row_of))
    }
  }
}

fn main() {
  var check = Check(Options { delay: 30s }), now = Moment.epoch(), queries = 0
  loop {
    match check.next(now) {
      :ask(requests) => for request in requests {
        check.answer(request, run(request.side, request.query), now)
        queries += 1
      }
      :wait_until(due) => now = due
      :done => break
    }
  }

  report = check.report()
  Console.print("{report}\n{queries} queries")
  if report.missing() != [RowKey.of_int(lost)] { panic("the wrong rows are missing") }
  if report.undecided != [RowKey.of_int(crowded)] { panic("the wrong rows are undecided") }
  if report.repeated != report.undecided { panic("the crowded key isn't listed as repeated") }
  if queries > 500 { panic("too many queries were run") }
}
