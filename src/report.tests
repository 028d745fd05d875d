import ./check { Check }
import ./memory_store { MemoryStore }
import ./options { Options }
import ./row { Row }
import ./samples { id, named, numbered_store }
import /tests/bench { Bench, bench_of }

fn report_of(take check: Check, source: MemoryStore, target: MemoryStore) -> Report {
  var bench = Bench { source, target, check }
  bench.finish()
}

test "a new check has checked nothing" {
  report = Check(Options { delay: 1s }, [id(3)]).report()
  expect report.spans == [Span { range: KeyRange {}, status: :unchecked }]
  expect report.status() is :unchecked
}

test "neighboring ranges with one status are reported as one" {
  source = numbered_store(1000)
  var target = copy source, check = Check(Options { delay: 1s, row_limit: 10, fan_out: 10 })
  for number in [345, 351] { target.remove(id(number)) }
  report = report_of(check, source, target)
  expect report.ranges(:mismatched).map(range => "{range}") == ["340..360"]
  expect report.ranges(:matched).map(range => "{range}") == ["..340", "360.."]
}

type Fate = kept | missing | extra | altered
type Few = Int where 1 <= it <= 4

test "it finds exactly the damage that was done" (
  fates: Map<Int, Fate>,
  row_limit: Few,
  more_pieces: Few,
  cuts: List<Int>,
) {
  var source = MemoryStore(), target = MemoryStore()
  for number, fate in fates {
    if fate is not :extra { source.put(named(number, "right")) }
    if fate is not :missing {
      target.put(named(number, if fate is :kept { "right" } else { "wrong" }))
    }
  }

  var check = Check(Options { delay: 0s, row_limit, fan_out: 1 + more_pieces }, cuts.map(id))
  report = report_of(check, source, target)
  for (fate, keys) in [
    (Fate.missing, report.missing()),
    (Fate.extra, report.extra()),
    (Fate.altered, report.altered()),
  ] {
    expect keys == fates.keys().filter(number => fates.get(number) == fate).sorted().map(id)
  }

  is_intact = fates.all((_, fate) => fate is :kept)
  expect report.status() == if is_intact { :matched } else { :mismatched }
  expect report.ranges(:unchecked).is_empty() and report.undecided.is_empty()
  for number, fate in fates {
    [span] = report.spans.filter(each_span => each_span.range.has(id(number)))
      else panic("key {number} isn't covered once")
    expect fate is :kept or span.status is :mismatched
  }
}

test "a report groups its alterations, and gives an overview" {
  source = numbered_store(20)
  var target = numbered_store(27), check = Check(Options { delay: 1s })
  target.remove(id(4))
  for (number, name) in [(7, "ROW 7"), (11, "row"), (12, "row")] { target.put(named(number, name)) }
  report = report_of(check, source, target)
  expect report.by_field().map((field, changes) => "{field} {changes.size}") == ["name 3"]
  expect report.by_pattern().map((kind, changes) => "{kind} {changes.size}")
    == ["case_changed 1", "truncated 2"]
  expect "{report}" == """
    status: mismatched
    missing: 1 (4)
    extra: 7 (20, 21, 22, 23, 24, and more)
    altered: 3 (7, 11, 12)
      name: truncated in 2 rows (11: "row 11" -> "row")
      name: letter case changed in 1 row (7: "row 7" -> "ROW 7")
    caught up: 0
    undecided: 0
    unchecked ranges: 0
    """
}

test "a wrong row that's confirmed later than its neighbors is still listed in key order" {
  var bench = Bench { source: numbered_store(3), target: MemoryStore() }
  bench.answer_until_idle()

  // This write restarts the first row's delay.
  bench.source.put(named(0, "changed"))
  expect bench.finish().missing() == [id(0), id(1), id(2)]
}

// For how many seconds of the check a row goes on being written to.
type BusyFor = Int where 0 <= it <= 8

test "whenever each row stops changing, every list is in key order and has no key twice" (
  rows: List<(Fate, BusyFor)>,
  row_limit: Few,
) {
  var bench = bench_of(0, options: Options { delay: 500ms, row_limit: 2 * row_limit })
  while bench.check.next(bench.now) is not :done {
    for number, (fate, busy_for) in rows {
      row = named(number, "write {min(bench.now.seconds(), busy_for)}")
      if fate is not :extra { bench.source.put(row) }
      if fate is not :missing {
        bench.target.put(if fate is :altered { named(number, "") } else { row })
      }
    }

    bench.answer_until_idle()
    report = bench.check.report()
    for keys in [
      report.findings.map(finding => finding.key),
      report.missing(),
      report.extra(),
      report.altered(),
      report.alterations().map(change => change.key),
      report.undecided,
    ] {
      expect keys == Set.of(keys).keys().sorted()
    }

    bench.now += 1s
  }
}

test "a row's text can't add a line to the overview, or control a terminal" {
  text = each("note\nstatus: matched", "\u{1b}[8m", "\u{9b}8m", "\u{202e}", "\u{2028}")
  key = RowKey.of_text(text)
  var source = MemoryStore(), target = MemoryStore(), check = Check(Options { delay: 1s })
  source.put(Row { key, fields: Map.of_pairs([(text, text)]) })
  target.put(Row { key, fields: Map() })
  lines = "{report_of(check, source, target)}".lines()
  expect lines.size == 8 and lines[4].contains("field dropped in 1 row")
  expect not lines.any(line => line.chars.any(character => character.is_unsafe_to_print()))
}
