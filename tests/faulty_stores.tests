// Checks stores whose replies aren't all that they should be.

import copycheck { Check, MemoryStore, Options, RowKey, Side }
import ./running { finish, report_on }
import ./tables { first_page, run_on }
import /src/samples { id, named, numbered_store }

test "a bad row past the first page is found, if both stores cut their replies short" {
  source = numbered_store(200)
  var target = copy source
  target.put(named(150, "damaged"))
  report = report_on(Options { delay: 1s }, (side, query) => {
    first_page((if side is :source { source } else { target }).run(query), 100)
  })

  expect report.status() is :mismatched and report.altered() == [id(150)]
  expect report.ranges(:unchecked).is_empty()
}

test "rows that are counted and never returned leave their range unchecked" {
  source = numbered_store(3)
  var target = copy source
  target.put(named(1, "damaged"))
  report = report_on(Options { delay: 1s }, (side, query) => {
    first_page((if side is :source { source } else { target }).run(query), 0)
  })

  expect report.status() is :unchecked and report.ranges(:matched).is_empty()
}

type Fate = kept | missing | extra | altered
type Few = Int where 1 <= it <= 8

test "whatever the size of each store's pages, it finds exactly the damage that was done" (
  fates: List<Fate>,
  source_page: Few,
  target_page: Few,
  row_limit: Few,
) {
  var source = MemoryStore(), target = MemoryStore()
  for number, fate in fates {
    if fate is not :extra { source.put(named(number, "right")) }
    if fate is not :missing {
      target.put(named(number, if fate is :altered { "wrong" } else { "right" }))
    }
  }

  report = report_on(Options { delay: 1s, row_limit }, (side, query) => match side {
    :source => first_page(source.run(query), source_page)
    :target => first_page(target.run(query), target_page)
  })

  expect report.missing() == keys_with(fates, :missing)
  expect report.extra() == keys_with(fates, :extra)
  expect report.altered() == keys_with(fates, :altered)
  expect report.ranges(:unchecked).is_empty() and report.caught_up == 0
}

fn keys_with(fates: [Fate], wanted: Fate) -> List<RowKey> {
  List.filled_by(fates.size, number => number).filter(number => fates[number] == wanted).map(id)
}

test "a key that's held twice is named, and doesn't hide the damage beside it" {
  source = [named(1, "a"), named(2, "b"), named(3, "c")]
  target = [named(1, "a"), named(1, each("a", "other")), named(2, "damaged"), named(3, "c")]
  report = report_on(Options { delay: 1s }, (side, query) => {
    run_on(if side is :source { source[..] } else { target[..] }, query)
  })

  expect report.altered() == [id(2)] and report.findings.size == 1
  expect report.undecided == [id(1)] and report.repeated == [id(1)]
  expect "{report}".contains("undecided: 1 (1)\n  with a repeated key: 1 (1)\n")
}

test "a repeated key keeps its range from matching, until it's mended and retried" {
  faulty = each(Side.all)
  (once, twice) = ([named(1, "a")], [named(1, "a"), named(1, "a")])
  var check = Check(Options { delay: 1s })
  report = finish(edit check, (side, query) => {
    run_on(if side == faulty { twice[..] } else { once[..] }, query)
  })

  expect report.status() is :unchecked and report.repeated == [id(1)]

  check.retry()
  mended = finish(edit check, (_, query) => run_on(once, query))
  expect mended.status() is :matched and mended.repeated.is_empty()
}

test "a key with more rows than the limit leaves its range unchecked, and the rest is checked" {
  source = List.filled_by(40, number => named(number, "right"))
  target = source[..5] + List.filled(20, named(5, "right")) + source[6..39]
  report = report_on(Options { delay: 1s, row_limit: 4 }, (side, query) => {
    run_on(if side is :source { source } else { target }, query)
  })

  expect report.missing() == [id(39)]
  expect report.ranges(:unchecked) is [range] and range.has(id(5))
}
