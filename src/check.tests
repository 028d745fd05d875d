import ./memory_store { MemoryStore }
import ./row { Row }
import ./samples { id, named, numbered_store, second }
import /tests/bench { Bench, reply_from }
import /tests/running { finish, requests_at, take_turn }

const small = Options { delay: 10s, row_limit: 8, fan_out: 4 }

fn Check.requests(self, now: Int = 0, limit: Positive = 64) -> List<Request> {
  requests_at(self, second(now), limit)
}

fn Check.answer_all(edit self, source: MemoryStore, target: MemoryStore, now: Int) {
  for request in @requests(now) {
    @answer(request, reply_from(source, target, request.side, request.query), second(now))
  }
}

fn small_bench(take source: MemoryStore, take target: MemoryStore = MemoryStore()) -> Bench {
  Bench { source, target, check: Check(small) }
}

test "equal stores take one summary each" {
  store = numbered_store(each(0, 500))
  var bench = small_bench(store, store)
  bench.finish()
  expect bench.answered.size == 2 and bench.check.status_of(id(-1)) is :matched
}

test "a bad row is located by reading just the rows around it" {
  source = numbered_store(1000)
  var target = copy source, check = Check(small), rows_read = 0
  target.put(named(617, "damaged"))
  finish(edit check, (side, query) => {
    reply = reply_from(source, target, side, query)
    if reply is :rows(rows) { rows_read += rows.size }
    reply
  })

  expect rows_read == 2 * 4 + 2
  expect check.status_of(id(617)) is :mismatched and check.status_of(id(600)) is :matched
}

test "the first cuts may be unsorted or repeated" {
  check = Check(small, [id(20), id(10), id(20)])
  expect check.requests()
      .filter(request => request.side is :source)
      .map(request => "{request.range}")
    == ["..10", "10..20", "20.."]
  expect check.requests(limit: 3).size == 3
}

test "a request is offered until it's answered, and can't be answered twice" {
  var check = Check(small)
  request = check.requests()[0]
  expect check.answer(request, :rows([]), second(0)) fails :wrong_kind
  expect check.requests().has(request)

  reply = numbered_store(3).run(request.query)
  check.answer(request, reply, second(0))
  expect not check.requests().has(request)
  expect check.answer(request, reply, second(0)) fails :not_needed
}

test "a late summary of a range isn't taken for one of its pieces" {
  var check = Check(small)
  late = check.requests()[0]
  for _ in 0..2 { check.answer_all(numbered_store(99), numbered_store(0), 0) }
  expect check.answer(late, numbered_store(0).run(late.query), second(0)) fails :not_needed
}

test "the check sleeps until the first recheck is due" {
  var check = Check(small, [id(1)])
  for now in 0..8 {
    request = check.requests(now, 1)[0]
    store = numbered_store(if request.side is :source { 2 } else { 0 })
    check.answer(request, store.run(request.query), second(now))
  }

  expect check.next(second(13)) == :wait_until(second(13) + 1us)
  expect check.requests(14).map(request => request.query) == [:rows_by_key(Set.of([id(0)]))]
}

test "a recheck that comes due isn't put off until the other ranges have been read" {
  var check = Check(small, List.filled_by(100, number => id(number + 1)))
  for now in 0..17 {
    request = check.requests(now, 1)[0]
    store = numbered_store(if request.side is :source { 1 } else { 0 })
    check.answer(request, store.run(request.query), second(now))
  }

  expect check.report().missing() == [id(0)] and check.status_of(id(50)) is :unchecked
}

test "a reply from one recheck can't be used for the next" {
  var bench = small_bench(numbered_store(1))
  bench.answer_until_idle()
  bench.now = second(11)
  earlier = bench.requests()[0]
  bench.source.put(named(0, "changed"))
  bench.answer_until_idle()
  expect bench.check.requests(99)[0].query == earlier.query
  expect bench.check.answer(earlier, :rows([]), second(99)) fails :not_needed
}

test "a clock that's set back during a read doesn't shorten the delay" {
  var check = Check(small)
  for _ in 0..2 { check.answer_all(numbered_store(1), numbered_store(0), 100) }
  request = check.requests(100)[0]
  check.answer(request, numbered_store(1).run(request.query), second(40))
  expect check.next(second(101)) == :wait_until(second(110) + 1us)
}

test "nor can a slow reply from one recheck be used for the next after the clock is set back" {
  var bench = small_bench(numbered_store(1))
  bench.answer_until_idle()
  slow = bench.check.requests(100)[0]
  slow_reply = bench.reply_to(slow)

  // The clock goes back to 50, and another worker's reading sees a write that's in transit.
  bench.now = second(50)
  bench.source.put(Row { ..named(0, "in transit"), version: "2" })
  bench.answer_until_idle()
  bench.check.answer(slow, slow_reply, second(51)) catch :not_needed {}

  bench.target = bench.source
  expect bench.finish().missing().is_empty()
}

test "a check that's resumed after every answer carries on just as it would have" {
  source = numbered_store(40)
  var target = copy source, check = Check(small), now = second(0)
  target.remove(id(7))
  loop {
    resumed = Check.resume(check.save())
    expect resumed.next(now) == check.next(now) and resumed.report() == check.report()
    check = resumed
    if not take_turn(
      edit check,
      edit now,
      (side, query) => reply_from(source, target, side, query),
    ) {
      break
    }
  }

  expect check.report().missing() == [id(7)]
}

test "a save that's cut short or has a flipped bit is refused" {
  saved = Check(small, [id(5)]).save()
  for at in 0..saved.size {
    var flipped = copy saved
    flipped[at] ^= 1
    expect Check.resume(flipped) fails UnreadableSave {}
    expect Check.resume(saved[..at]) fails UnreadableSave {}
  }
}

test "a check ends though a row never stops changing, and a retry can then judge it" {
  var source = numbered_store(2), check = Check(small), round = 0
  while check.next(second(round * 60)) is not :done {
    source.put(named(1, "write {round}"))
    check.answer_all(source, numbered_store(0), round * 60)
    round += 1
  }

  expect check.report().missing() == [id(0)] and check.report().undecided == [id(1)]

  check.retry()
  finish(edit check, (side, query) => reply_from(source, numbered_store(0), side, query))
  expect check.report().missing() == [id(0), id(1)] and check.report().undecided.is_empty()
}

test "a check ends though its last range never stops growing, and a retry can then match it" {
  var check = Check(Options { ..small, max_depth: 3 }), size = 100
  while check.next(second(size)) is not :done {
    check.answer_all(numbered_store(size), numbered_store(size - 1), size)
    size += 100
  }

  report = check.report()
  expect report.status() is :unchecked
  expect report.ranges(:unchecked) is [tail] and tail.from is not none and tail.until is none

  check.retry()
  finish(edit check, (_, query) => numbered_store(size).run(query))
  expect check.report().status() is :matched
}

test "a row that's put back and deleted again between readings is blamed only if it has no version" {
  has_versions = each(true, false)
  var bench = small_bench(MemoryStore())
  for written in ["1", "2"] {
    version = if has_versions { some(written) } else { none }
    bench.target.put(Row { ..named(0, "same"), version })
    bench.answer_until_idle()
    bench.now += 11s
  }

  report = bench.check.report()
  expect (if has_versions { report.undecided } else { report.extra() }) == [id(0)]
}

test "a store that orders its keys another way is told so, and its range stays unchecked" {
  var check = Check(small, [id(5)])
  check.answer_all(numbered_store(2), numbered_store(1), 0)
  request = check.requests()[0]
  var message = ""
  check.answer(request, :rows([named(7, "stray")]), second(0)) catch refusal {
    message = "{refusal}"
  }

  expect message == "key 7 wasn't asked for; does the store order keys another way?"
  expect check.requests().has(request) and check.status_of(id(1)) is :unchecked
}
