// Checks stores whose replies aren't all that they should be.

import copycheck { Check, MemoryStore, Options, Query, Reply, Report, RowKey, Side }
import /src/samples { id, named, numbered_store }

// A check that takes more replies than this is taken to go on forever.
const reply_limit = 100_000

fn report_on(options: Options, run: fn(Side, Query) -> Reply) -> Report {
  var check = Check(options), now = Moment.epoch()
  for _ in 0..reply_limit {
    match check.next(now, limit: 1) {
      :ask(requests) => check.answer(requests[0], run(requests[0].side, requests[0].query), now)
      :wait_until(due) => now = due
      :done => return check.report()
    }
  }

  panic("the check didn't end")
}

fn first_page(reply: Reply, page_size: Size) -> Reply {
  match reply {
    :rows(rows) => :rows(rows.first_items(page_size))
    :keys(keys) => :keys(keys.first_items(page_size))
    :summary(_) => reply
  }
}

test "a bad row past the first page is found, if both stores cut their replies short" {
  source = numbered_store(200)
  var target = copy source
  target.put(named(150, "damaged"))
  report = report_on(Options { delay: 1s }, (side, query) => {
    first_page((if side is :source { source } else { target }).run(query), 100)
  })

  expect report.status() is :mismatched and report.altered() == [id(150)]
  expect report.ranges(:unchecked).is_empty()
}

test "rows that are counted and never returned leave their range unchecked" {
  source = numbered_store(3)
  var target = copy source
  target.put(named(1, "damaged"))
  report = report_on(Options { delay: 1s }, (side, query) => {
    first_page((if side is :source { source } else { target }).run(query), 0)
  })

  expect report.status() is :unchecked and report.ranges(:matched).is_empty()
}

type Fate = kept | missing | extra | altered
type Few = Int where 1 <= it <= 8

test "whatever the size of each store's pages, it finds exactly the damage that was done" (
  fates: List<Fate>,
  source_page: Few,
  target_page: Few,
  row_limit: Few,
) {
  var source = MemoryStore(), target = MemoryStore()
  for number, fate in fates {
    if fate is not :extra { source.put(named(number, "right")) }
    if fate is not :missing {
      target.put(named(number, if fate is :altered { "wrong" } else { "right" }))
    }
  }

  report = report_on(Options { delay: 1s, row_limit }, (side, query) => match side {
    :source => first_page(source.run(query), source_page)
    :target => first_page(target.run(query), target_page)
  })

  expect report.missing() == keys_with(fates, :missing)
  expect report.extra() == keys_with(fates, :extra)
  expect report.altered() == keys_with(fates, :altered)
  expect report.ranges(:unchecked).is_empty() and report.caught_up == 0
}

fn keys_with(fates: [Fate], wanted: Fate) -> List<RowKey> {
  List.filled_by(fates.size, number => number).filter(number => fates[number] == wanted).map(id)
}
