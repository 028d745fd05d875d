import copycheck { Check, MemoryStore, Options }

test "a caller can tell which requests it's already running" {
  var check = Check(Options { delay: 1s })
  :ask(earlier) = check.next(Moment.epoch()) else panic("nothing is due")
  check.answer(earlier[0], MemoryStore().run(earlier[0].query), Moment.epoch())
  :ask(later) = check.next(Moment.epoch() + 5s) else panic("nothing is due")
  expect later.size == 1 and later[0].repeats(earlier[1]) and not later[0].repeats(earlier[0])
}
