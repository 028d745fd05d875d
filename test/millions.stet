// Checks three million rows that have scattered damage and a lost block, and resumes from a save
// now and then. Then it makes the delay longer, plans the repairs, and verifies again before and
// after them. The rows are worked out from their keys, so only the check takes memory.

import copycheck { Check, KeyRange, Options, Query, Reply, Row, RowKey, Side, Summarizer }

const row_count = 3_000_000

// The owner allows a quarter more than it took when replies by key were taken to be whole.
const most_queries = 6_653 * 5 / 4
const most_rows = 65_028 * 5 / 4

fn is_lost(id: Int) -> Bool { 1_000_000 <= id < 1_020_000 }
fn is_truncated(id: Int) -> Bool { id % 30_011 == 7 and not is_lost(id) }

fn row_at(side: Side, id: Int) -> Row? {
  if side is :target and is_lost(id) { return none }
  name = if side is :target and is_truncated(id) { "Custom" } else { "Customer {id}" }
  Row { key: RowKey.of_int(id), fields: Map.of_pairs([("name", name), ("city", "Lyon")]) }
}

fn id_of(key: RowKey) -> Int { key.as_int() else panic("every key came from row_at") }

fn bounds_of(range: KeyRange) -> (Int, Int) {
  (range.from.map(id_of) else 0, range.until.map(id_of) else row_count)
}

fn scan(side: Side, range: KeyRange, visit: fn(Row)) {
  (start, end) = bounds_of(range)
  for id in start..end {
    if row_at(side, id) is some(row) { visit(row) }
  }
}

fn run(side: Side, query: Query) -> Reply {
  match query {
    :summary(range) => {
      var summarizer = Summarizer()
      scan(side, range, row => summarizer.add(row))
      :summary(summarizer.summary())
    }
    :every_nth_key(range, n) => {
      var keys = List<RowKey>(), position = 0
      scan(side, range, row => {
        if position > 0 and position % n == 0 { keys.push(row.key) }
        position += 1
      })

      :keys(keys)
    }
    :rows(range, limit) => {
      var rows = List<Row>()
      scan(side, range, row => if rows.size < limit { rows.push(row) })
      :rows(rows)
    }
    :rows_by_key(keys) => :rows(keys.filter_map(key => row_at(side, id_of(key))))
  }
}

fn ids_where(is_wanted: fn(Int) -> Bool) -> List<Int> {
  List.filled_by(row_count, id => id).filter(is_wanted)
}

// Returns how many rows it read. Once the target is repaired, it has the source's rows.
fn verify_again(edit check: Check, now: Moment, is_repaired: Bool) -> Int {
  check.verify_again()
  var rows_read = 0
  while check.next(now) is :ask(requests) {
    for request in requests {
      reply = run(if is_repaired { :source } else { request.side }, request.query)
      if reply is :rows(rows) { rows_read += rows.size }
      check.answer(request, reply, now)
    }
  }

  if check.next(now) is not :done { panic("verifying again had to wait") }
  rows_read
}

// Has every wrong row wait for a longer delay, and returns the time at which that's over.
fn wait_longer(edit check: Check, now: Moment) -> Moment {
  check.set_delay(1h)
  if not check.report().findings.is_empty() { panic("a row is wrong that hasn't waited") }
  :wait_until(due) = check.next(now) else panic("the check didn't wait")
  while check.next(due) is :ask(requests) {
    for request in requests {
      if request.query is not :rows_by_key(_) { panic("a range was read again") }
      check.answer(request, run(request.side, request.query), due)
    }
  }

  due
}

fn main() {
  var check = Check(Options { delay: 30s }), now = Moment.epoch(), queries = 0, rows_read = 0
  loop {
    match check.next(now) {
      :ask(requests) => for request in requests {
        reply = run(request.side, request.query)
        if reply is :rows(rows) { rows_read += rows.size }
        check.answer(request, reply, now)
        queries += 1
        if queries % 1000 == 0 { check = Check.resume(check.save()) }
      }
      :wait_until(due) => now = due
      :done => break
    }
  }

  now = wait_longer(edit check, now)
  report = check.report()
  Console.print("{report}\n{queries} queries returned {rows_read} rows")
  if report.missing().map(id_of) != ids_where(is_lost) { panic("the wrong rows are missing") }
  if report.altered().map(id_of) != ids_where(is_truncated) { panic("the wrong rows are altered") }
  if not report.extra().is_empty() { panic("no row is extra") }
  if not report.ranges(:unchecked).is_empty() { panic("a range was left unchecked") }
  if queries > most_queries { panic("too many queries were run") }
  if rows_read > most_rows { panic("too many rows were read") }

  planned = report.repair_plan(max_deletes: 0).map(repair => repair.key())
  if planned != report.altered() + report.missing() { panic("the plan is for the wrong rows") }

  if verify_again(edit check, now, is_repaired: false) > rows_read { panic("too much was reread") }
  if check.report() != report { panic("the report changed, though the stores didn't") }

  if verify_again(edit check, now, is_repaired: true) > 0 { panic("rows that agree were read") }
  repaired = check.report()
  Console.print("{repaired}")
  if repaired.status() is not :matched { panic("the repaired target doesn't match") }
  if repaired.mended != planned.sorted() { panic("the wrong rows are mended") }
}
