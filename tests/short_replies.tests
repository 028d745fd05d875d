// Checks stores that return only some of the rows that are asked for by key.

import copycheck { Check, Options, Query, Reply, Row, Side }
import random
import ./running { answer_until_idle, finish }
import ./tables { Table, Tables, ids, report_on_change, rows_named, run_on }
import /src/samples { id, named }

const defaults = Options { delay: 1s }

test "damage past the end of a reply by key is neither cleared nor called missing" {
  caps: [(Size?, Size?); 2] = [(100, 100), (none, 10)]
  (source_cap, target_cap) = caps[each(0, 1)]
  report = Tables {
    source: Table { rows: rows_named("right", 0, 200), cap: source_cap },
    target: Table { rows: rows_named("wrong", 0, 200), cap: target_cap },
  }.report(Options { ..defaults, max_rechecks: each(1, 5) })

  expect report.altered() == ids(0, 200) and report.findings.size == 200
  expect report.caught_up == 0 and report.undecided.is_empty()
}

test "good rows past the end of a reply by key aren't called missing" {
  source = Table { rows: rows_named("right", 0, 200) }
  early = rows_named("wrong", 0, 100) + rows_named("right", 100, 150)
  report = report_on_change(
    defaults,
    Tables { source, target: Table { rows: early, cap: 100 } },
    Tables { source, target: Table { rows: early + rows_named("right", 150, 200), cap: 100 } },
  )

  expect report.altered() == ids(0, 100) and report.missing().is_empty() and report.caught_up == 50
}

test "each kind of damage is found when a reply by key has one row" {
  report = Tables {
    source: Table { rows: rows_named("right", 0, 20), cap: 1 },
    target: Table { rows: rows_named("wrong", 0, 5) + rows_named("right", 10, 25), cap: 1 },
  }.report()

  expect report.missing() == ids(5, 10) and report.extra() == ids(20, 25)
  expect report.altered() == ids(0, 5)
}

test "damage isn't matched when both stores return no rows by key" {
  rows = rows_named("right", 0, 200)
  report = Tables {
    source: Table { rows, cap: 0 },
    target: Table { rows: rows[..150] + rows_named("wrong", 150, 151) + rows[151..], cap: 0 },
  }.report()

  expect not report.ranges(:matched).any(range => range.has(id(150))) and report.caught_up == 0
  expect report.undecided == [id(150)]
}

test "a row that's really gone from both stores has caught up" {
  source = Table { rows: rows_named("right", 0, 10) }
  report = report_on_change(
    defaults,
    Tables { source, target: Table { rows: rows_named("right", 0, 11) } },
    Tables { source, target: source },
  )

  expect report.status() is :matched and report.caught_up == 1
}

test "a reply by key that stops between two copies of a row doesn't clear it" {
  row = rows_named("right", 0, 1)
  source = Table { rows: row }
  report = report_on_change(
    defaults,
    Tables { source, target: Table { rows: if each(true, false) { row + row } else { [] } } },
    Tables { source, target: Table { rows: row + row, cap: 1 } },
  )

  expect report.status() is :unchecked and report.repeated == [id(0)] and report.caught_up == 0
}

test "a new row that's held twice is repeated, whichever copy each reply by key has" {
  copies = rows_named("one", 0, 1) + rows_named("other", 0, 1)
  var check = Check(Options { ..defaults, max_rechecks: 2 }), asked = 0
  answer_until_idle(
    edit check,
    (side, query) => run_on(if side is :source { [] } else { copies[..1] }, query),
  )
  step = each(0, 1)
  report = finish(edit check, (side, query) => {
    if side is :target { return run_on([], query) }
    if query is not :rows_by_key(_) { return run_on(copies, query) }
    asked += step
    :rows([copies[asked % 2]])
  })

  expect report.repeated == [id(0)] and report.findings.is_empty()
}

test "a row that's seen to change by key gets a new delay, even if it changes back" {
  source = Table { rows: [named(0, "on")] }
  behind = Tables { source, target: Table { rows: [named(0, "off")] } }
  in_step = Tables { source, target: source }
  var check = Check(defaults)
  report = finish(edit check, (side, query) => {
    (if query is :rows_by_key(_) { in_step } else { behind }).run(side, query)
  })

  expect report.findings.is_empty() and report.undecided == [id(0)]
}

test "rows are still judged if their range has outgrown the limit since it was read" {
  // At first 0 and 1 are altered, 50 is extra and 99 is missing. Then 1 to 99 are put right.
  first = rows_named("right", 0, 2) + rows_named("right", 99, 100)
  grown = rows_named("right", 0, 50) + rows_named("right", 51, 100)
  report = report_on_change(
    Options { ..defaults, row_limit: 4, fan_out: 2, max_rechecks: 1 },
    Tables {
      source: Table { rows: first },
      target: Table { rows: rows_named("wrong", 0, 2) + rows_named("right", 50, 51) },
    },
    Tables {
      source: Table { rows: grown },
      target: Table { rows: rows_named("wrong", 0, 1) + grown[1..] },
    },
  )

  expect report.altered() == [id(0)] and report.findings.size == 1 and report.caught_up == 3
  expect report.ranges(:unchecked).is_empty() and report.ranges(:mismatched).size == 1
}

test "a slow summary from before a row differed can't clear it" {
  rows = rows_named("right", 0, 1)
  tables = Tables { source: Table { rows, cap: 0 }, target: Table { rows: [] } }
  var check = Check(defaults)
  :ask(slow) = check.next(Moment.epoch() + 1h) else panic("nothing is due")
  answer_until_idle(edit check, (side, query) => tables.run(side, query))
  now = Moment.epoch() + 2s
  while check.next(now) is :ask([request]) {
    check.answer(request, tables.run(request.side, request.query), now)
  }

  expect check.next(now) is :ask(again) and again[0].repeats(slow[0])
  expect check.answer(slow[0], run_on([], slow[0].query), now) fails :not_needed
}

// What a store has for one key.
type Held = nothing | right | wrong | twice

// What each store has for a key at the first reading, and from then on.
data Story { source: (Held, Held), target: (Held, Held) }

fn rows_for(number: Int, held: Held) -> List<Row> {
  match held {
    :nothing => []
    :right | :wrong => [named(number, held.name)]
    :twice => [named(number, "right"), named(number, "wrong")]
  }
}

fn table_of(held: [Held]) -> List<Row> {
  List.filled_by(held.size, number => rows_for(number, held[number])).flat_map(rows => rows)
}

type Outcome = unlisted | caught_up | missing | extra | altered | repeated | undecided

table outcome_of(source: Held, target: Held) -> Outcome {
  :twice   | _        => :repeated
  _        | :twice   => :repeated
  :nothing | :nothing => :caught_up
  :right   | :right   => :caught_up
  :wrong   | :wrong   => :caught_up
  _        | :nothing => :missing
  :nothing | _        => :extra
  _        | _        => :altered
}

fn Story.on(self, side: Side) -> (Held, Held) {
  if side is :source { @source } else { @target }
}

fn Story.differed(self) -> Bool { outcome_of(@source.0, @target.0) is not :caught_up }

// A row that agrees at the first reading is only looked at again if a recheck finds its range's
// target empty. If that was the last recheck, there's none left to call it missing.
fn Story.outcome(self, found_target_empty: Bool, was_rechecked: Bool) -> Outcome {
  latest = outcome_of(@source.1, @target.1)
  if @differed() { return latest }
  if not found_target_empty or latest is :caught_up { return :unlisted }
  if latest is :missing and not was_rechecked { :undecided } else { latest }
}

// Whether a reply by key can show just the one row, or none, that the first reading did.
fn may_look_unchanged(held: (Held, Held)) -> Bool {
  held is (:right | :wrong, :twice) or held.0 == held.1 and held.0 is not :twice
}

// Keeps any of the rows of a reply by key, but at least one.
fn cut_short(query: Query, reply: Reply, edit rng: random.Rng) -> Reply {
  if query is not :rows_by_key(_) { return reply }
  :rows(all) = reply else panic("a query by key gets rows")
  var rows = copy all
  rng.shuffle(edit rows)
  :rows(rows.first_items(1 + rng.below(rows.size + 1)))
}

type Few = Int where 1 <= it <= 8

test "whichever rows a reply by key leaves out, each row that differed gets its due" (
  drawn: List<Story>,
  spare: Few,
  seed: u64,
) {
  // Where both stores repeat a key, it may go unseen.
  stories = drawn.filter(story => {
    (story.source.0, story.target.0) != (:twice, :twice)
      and (story.source.1, story.target.1) != (:twice, :twice)
  })

  // The limit has room for both copies, so that the first reading is of every key.
  var rng = random.new(seed)
  var check = Check(Options { ..defaults, row_limit: 1 + spare, max_rechecks: 2 })
  answer_until_idle(edit check, (side, query) => {
    run_on(table_of(stories.map(story => story.on(side).0)), query)
  })

  var queries = List<Query>()
  report = finish(edit check, (side, query) => {
    queries.push(query)
    cut_short(query, run_on(table_of(stories.map(story => story.on(side).1)), query), edit rng)
  })

  target = table_of(stories.map(story => story.target.1))
  of_empty_ranges =
    queries.filter(query => query is :summary(_) and not target.any(row => query.covers(row.key)))
  outcomes = List.filled_by(
    stories.size,
    number => stories[number].outcome(
      found_target_empty: of_empty_ranges.any(query => query.covers(id(number))),
      was_rechecked: queries.any(query => query is :rows_by_key(keys) and keys.has(id(number))),
    ),
  )

  expect report.caught_up == outcomes.count(outcome => outcome is :caught_up)
  expect report.undecided == ids(0, stories.size).filter(key => {
    report.repeated.has(key) or key.as_int() is some(number) and outcomes[number] is :undecided
  })

  for number, story in stories {
    key = id(number)
    is_wrong = report.findings.any(finding => finding.key == key)
    outcome = outcomes[number]
    if outcome is :repeated
        and story.differed()
        and Side.all.all(side => may_look_unchanged(story.on(side))) {
      // No reply by key can show that a row that differs hasn't just gained a second copy.
      expect report.repeated.has(key) != is_wrong
    } else {
      expect report.missing().has(key) == (outcome is :missing)
      expect report.extra().has(key) == (outcome is :extra)
      expect report.altered().has(key) == (outcome is :altered)
      expect report.repeated.has(key) == (outcome is :repeated)
    }
  }
}
