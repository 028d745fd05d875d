// Makes the delay longer once rows have been found wrong, so that their findings are taken back.

import copycheck { Check, Options }
import ./bench { Bench }
import /src/samples { id, noted, second }

// Both stores have 0 to 9, and the check has found 3 altered.
fn done_at(seconds: Int) -> Bench {
  var bench = Bench { ..Bench(10, altered: [3]), check: Check(Options { delay: 5s }) }
  expect bench.finish().altered() == [id(3)]
  bench.now = second(seconds)
  bench
}

// Sets the delay to 60 s and verifies again, in one order or the other, with a save between them.
fn lengthen_and_verify(edit check: Check, is_delay_first: Bool) {
  if is_delay_first { check.set_delay(60s) } else { check.verify_again() }
  check = Check.resume(check.save())
  if is_delay_first { check.verify_again() } else { check.set_delay(60s) }
}

test "a careless repair is found out, though the delay is made longer too" {
  var bench = done_at(100)
  bench.target.put(noted(3, "row 3", version: "2"))
  bench.target.put(noted(4, "row", version: "2"))
  lengthen_and_verify(edit bench.check, is_delay_first: each(true, false))
  report = bench.finish()
  expect report.mended == [id(3)] and report.altered() == [id(4)] and report.caught_up == 0
  expect bench.now == second(160) + 1us
}
