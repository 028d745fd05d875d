// Checks stores that return only some of the rows that are asked for by key.

import copycheck { Options }
import ./harness { Table, Tables, ids, report_on_change, rows_named }
import /src/samples { id }

const defaults = Options { delay: 1s }

test "damage past the end of a reply by key is neither cleared nor called missing" {
  caps: [(Size?, Size?); 2] = [(100, 100), (none, 10)]
  (source_cap, target_cap) = caps[each(0, 1)]
  report = Tables {
    source: Table { rows: rows_named("right", 0, 200), cap: source_cap },
    target: Table { rows: rows_named("wrong", 0, 200), cap: target_cap },
  }.report(Options { ..defaults, max_rechecks: each(1, 5) })

  expect report.altered() == ids(0, 200) and report.findings.size == 200
  expect report.caught_up == 0 and report.undecided.is_empty()
}

test "good rows past the end of a reply by key aren't called missing" {
  source = Table { rows: rows_named("right", 0, 200) }
  early = rows_named("wrong", 0, 100) + rows_named("right", 100, 150)
  report = report_on_change(
    defaults,
    Tables { source, target: Table { rows: early, cap: 100 } },
    Tables { source, target: Table { rows: early + rows_named("right", 150, 200), cap: 100 } },
  )

  expect report.altered() == ids(0, 100) and report.missing().is_empty() and report.caught_up == 50
}

test "each kind of damage is found when a reply by key has one row" {
  report = Tables {
    source: Table { rows: rows_named("right", 0, 20), cap: 1 },
    target: Table { rows: rows_named("wrong", 0, 5) + rows_named("right", 10, 25), cap: 1 },
  }.report()

  expect report.missing() == ids(5, 10) and report.extra() == ids(20, 25)
  expect report.altered() == ids(0, 5)
}

test "damage isn't matched when both stores return no rows by key" {
  rows = rows_named("right", 0, 200)
  report = Tables {
    source: Table { rows, cap: 0 },
    target: Table { rows: rows[..150] + rows_named("wrong", 150, 151) + rows[151..], cap: 0 },
  }.report()

  expect not report.ranges(:matched).any(range => range.has(id(150))) and report.caught_up == 0
  expect report.altered() == [id(150)]
}

test "a row that's really gone from both stores has caught up" {
  source = Table { rows: rows_named("right", 0, 10) }
  report = report_on_change(
    defaults,
    Tables { source, target: Table { rows: rows_named("right", 0, 11) } },
    Tables { source, target: source },
  )

  expect report.status() is :matched and report.caught_up == 1
}

test "a reply by key that stops between two copies of a row doesn't clear it" {
  row = rows_named("right", 0, 1)
  source = Table { rows: row }
  report = report_on_change(
    defaults,
    Tables { source, target: Table { rows: if each(true, false) { row + row } else { [] } } },
    Tables { source, target: Table { rows: row + row, cap: 1 } },
  )

  expect report.status() is :unchecked and report.repeated == [id(0)] and report.caught_up == 0
}
