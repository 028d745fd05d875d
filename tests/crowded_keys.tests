// Checks stores that hold more copies of a key than the row limit.

import copycheck { Check, Options, Row, Side }
import ./harness { Table, Tables, finish, report_on_change, rows_named }
import /src/samples { id }

const defaults = Options { delay: 1s }

fn copies_of(number: Int, count: Int) -> List<Row> {
  List.filled(count, rows_named("right", number, number + 1)[0])
}

test "a key with many copies is named, and doesn't hide the row that's missing after it" {
  rows = rows_named("right", 0, 1000)
  report = Tables {
    source: Table { rows },
    target: Table {
      rows: rows[..500] + copies_of(500, each(200, 300, 5000)) + rows[501..510] + rows[511..],
    },
  }.report()

  expect report.missing() == [id(510)] and report.findings.size == 1
  expect report.repeated == [id(500)] and report.undecided == [id(500)]
  expect not report.ranges(:matched).any(range => range.has(id(500)))
  expect report.ranges(:unchecked).all(range => {
    rows.all(row => row.key == id(500) or not range.has(row.key))
  })
}

test "a key's many copies may be removed within the delay, or before a retry" {
  rows = rows_named("right", 0, 600)
  sound = Tables { source: Table { rows }, target: Table { rows } }
  crowded = Tables { ..sound, target: Table { rows: rows[..5] + copies_of(5, 300) + rows[6..] } }
  early = report_on_change(defaults, crowded, sound)
  expect early.status() is :matched and early.caught_up == 1

  var check = Check(defaults)
  expect finish(edit check, (side, query) => crowded.run(side, query)).repeated == [id(5)]
  check.retry()
  expect finish(edit check, (side, query) => sound.run(side, query)).status() is :matched
}
