// Changes the stores and verifies them again, round after round, against the rules for each key.

import copycheck { Check, Options, Query, Reply, Report, Row, Side }
import random
import ./tables { first_page, run_on }
import /src/samples { id, noted, second }

const key_count = 12

// What a store has for one key. `rewritten` differs from `wrong` only by its version.
type Held = nothing | right | wrong | rewritten | twice | crowd

fn Held.rows(self, number: Int) -> List<Row> {
  match self {
    :nothing => []
    :right => [noted(number, "right")]
    :wrong => [noted(number, "wrong")]
    :rewritten => [noted(number, "wrong", version: "2")]
    :twice => [noted(number, "right"), noted(number, "wrong")]
    :crowd => List.filled(10, noted(number, "right"))
  }
}

data Pair { source: Held, target: Held }

type Outcome = agreed | wrong | repeated

table outcome_of(source: Held, target: Held) -> Outcome {
  :twice or :crowd     | _                    => :repeated
  _                    | :twice or :crowd     => :repeated
  :nothing             | :nothing             => :agreed
  :right               | :right               => :agreed
  :wrong or :rewritten | :wrong or :rewritten => :agreed
  _                    | _                    => :wrong
}

fn Pair.outcome(self) -> Outcome { outcome_of(@source, @target) }

// Where both stores repeat a key alike, it may go unseen.
fn Pair.draw(edit rng: random.Rng) -> Pair {
  kinds = if rng.below(3) == 0 { Held.all.size } else { 4 }
  pair = Pair { source: Held.all[rng.below(kinds)], target: Held.all[rng.below(kinds)] }
  if pair.source == pair.target and pair.outcome() is :repeated {
    Pair { ..pair, source: :right }
  } else {
    pair
  }
}

type World { rng: random.Rng, check: Check, pairs: List<Pair>, page: Size, now: Moment = second(0) }

fn World.run(self, side: Side, query: Query) -> Reply {
  var rows = List<Row>()
  for number, pair in @pairs {
    rows.append((if side is :source { pair.source } else { pair.target }).rows(number))
  }

  first_page(run_on(rows, query), @page)
}

// Answers a request, with the clock standing still. Returns false if none is due.
fn World.step(edit self, may_give_up: Bool) -> Bool {
  :ask(requests) = @check.next(@now) else return false
  request = requests[@rng.below(requests.size)]
  if may_give_up and @rng.below(20) == 0 {
    before = @check.report()
    @check.give_up(request)
    @check = Check.resume(@check.save())
    expect @check.report() == before
  } else {
    @check.answer(request, @run(request.side, request.query), @now)
  }

  true
}

fn World.finish(edit self) -> Report {
  loop {
    while @step(may_give_up: false) {}
    :wait_until(due) = @check.next(@now) else return @check.report()
    @now = due
  }
}

fn outcome_in(report: Report, number: Int) -> Outcome {
  is_wrong = report.findings.any(finding => finding.key == id(number))
  is_undecided = report.undecided.has(id(number))
  expect not (is_wrong and is_undecided) and is_undecided == report.repeated.has(id(number))
  if is_wrong { return :wrong }
  if is_undecided { :repeated } else { :agreed }
}

type Few = Int where 1 <= it <= 6

test "each verification judges every key of the mismatched ranges, and lists what's been mended" (
  seed: u64,
  row_limit: Few,
  more_pieces: Few,
  page: Few,
) {
  var rng = random.new(seed)
  pairs = List.filled_by(key_count, _ => Pair.draw(edit rng))
  check = Check(Options { delay: 1s, row_limit, fan_out: 1 + more_pieces, max_rechecks: 2 })
  var world = World { rng, check, pairs, page }, once_wrong = Set<Int>()
  var before = world.finish()
  for _ in 0..4 {
    numbers = List.filled_by(key_count, number => number)
    wrong = numbers.filter(number => outcome_in(before, number) is :wrong)
    taken_up = numbers.filter(number => world.check.status_of(id(number)) is :mismatched)
    earlier = copy world.pairs
    once_wrong.extend(wrong)
    for number in taken_up {
      match world.rng.below(4) {
        0 => world.pairs[number] = Pair.draw(edit world.rng)
        1 => world.pairs[number] = Pair { source: :right, target: :right }
        else => {}
      }
    }

    // Until the clock moves, the only wrong rows are those that are just as they were.
    world.check.verify_again()
    while world.step(may_give_up: true) {}
    world.check.retry()
    while world.step(may_give_up: false) {}
    unchanged = wrong.filter(number => world.pairs[number] == earlier[number]).map(id)
    expect world.check.report().findings
      == before.findings.filter(finding => unchanged.has(finding.key))

    report = world.finish()
    for number, pair in world.pairs {
      expect outcome_in(report, number) == pair.outcome()
      expect pair.outcome() is :agreed or world.check.status_of(id(number)) is not :matched
    }

    mended = once_wrong.filter(number => world.pairs[number].outcome() is :agreed)
    expect report.mended == mended.keys().sorted().map(id)
    expect report.ranges(:unchecked).all(range => report.repeated.any(key => range.has(key)))
    before = report
  }
}
