// Shows some of the limits that README.md lists, so that it stays true.

import copycheck { Check, Options, Query }
import ./bench { bench_of, with_3_altered }
import ./tables { Table, Tables, rows_named }
import /src/samples { id, just_past, noted, second }

const defaults = Options { delay: 5s }

test "a row that's damaged after it agreed can end matched, and takes a new check to find" {
  var bench = with_3_altered(:waiting)
  bench.target.put(noted(3, "row 3", version: "2"))
  bench.target.put(noted(4, "row", version: "2"))
  report = bench.finish()
  expect report.status() is :matched and report.caught_up == 1 and bench.now == just_past(5)

  bench.check = Check(defaults)
  expect bench.finish().altered() == [id(4)]
}

test "a key that gains many copies while it's under suspicion is fetched in full, and undecided" {
  rows = rows_named("right", 0, 10)
  altered = rows[..3] + rows_named("wrong", 3, 4) + rows[4..]
  var bench = Tables { source: Table { rows }, target: Table { rows: altered } }.bench(defaults)
  bench.answer_until_idle()
  bench.target.rows = altered[..3] + List.filled(5000, altered[3]) + altered[3..]
  report = bench.finish()
  expect report.status() is :unchecked and report.findings.is_empty()
  expect report.undecided == [id(3)] and report.repeated == [id(3)]
  expect bench.now == second(10) + 2us
  expect bench.answered.has((:target, Query.rows_by_key(Set.of([id(3)]))))
}

test "a row that both stores hold twice isn't noticed" {
  rows = rows_named("right", 0, 8) + rows_named("right", 7, 10)
  var bench = Tables { source: Table { rows }, target: Table { rows } }.bench(defaults)
  report = bench.finish()
  expect report.status() is :matched and report.repeated.is_empty() and bench.now == second(0)
}

test "with a max_depth of 0, a range that fits the row limit is still judged" {
  var bench = bench_of(256, altered: [3], options: Options { ..defaults, max_depth: 0 })
  expect bench.finish().altered() == [id(3)]
  expect bench.now == just_past(5) and bench.answered.size == 6
}

test "one more row leaves it unchecked, even after a retry" {
  var bench = bench_of(257, altered: [3], options: Options { ..defaults, max_depth: 0 })
  report = bench.finish()
  expect report.status() is :unchecked
  expect report.findings.is_empty() and report.undecided.is_empty()
  expect bench.now == second(0) and bench.answered.size == 2

  bench.check.retry()
  expect bench.finish() == report
  expect bench.now == second(0) and bench.answered.size == 4
}
