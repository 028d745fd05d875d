import ./samples { id, named, row_with, second }

// Each reading takes one second.
fn reading_at(began: Moment, source: [Row], target: [Row]) -> Reading {
  Reading {
    source: Map.of(source, row => (row.key, row)),
    target: Map.of(target, row => (row.key, row)),
    began,
    ended: began + 1s,
  }
}

fn stale_name() -> Suspect {
  reading_at(second(0), [named(1, "new")], [named(1, "old")]).suspects()[0]
}

test "missing, extra and altered rows are suspects" {
  source = [named(4, "lost"), named(3, "right"), named(1, "same")]
  target = [named(1, "same"), named(2, "extra"), named(3, "wrong")]
  suspects = reading_at(second(0), source, target).suspects()
  expect suspects.map(suspect => suspect.key) == [id(2), id(3), id(4)]
}

test "the stores may differ in their versions and in the order of their fields" {
  source = Row { ..row_with(1, [("a", "x"), ("b", none)]), version: "17" }
  target = Row { ..row_with(1, [("b", none), ("a", "x")]), version: "900" }
  expect reading_at(second(0), [source], [target]).suspects().is_empty()
}

test "a write that arrives clears its suspect" {
  later = reading_at(second(60), [named(1, "new")], [named(1, "new")])
  expect stale_name().judge(later, 10s) is :caught_up
}

test "the delay runs from the end of one reading to the start of the next, and must be exceeded" {
  on_time = reading_at(second(11), [named(1, "new")], [named(1, "old")])
  expect stale_name().judge(on_time, 10s) == :undecided(stale_name())
  expect stale_name().judge(Reading { ..on_time, began: second(11) + 1us }, 10s) is :wrong(_)
}

test "a change on either side starts the delay again" {
  (source, target) = each(
    (named(1, "newer"), named(1, "old")),
    (named(1, "new"), named(1, "other")),
    (Row { ..named(1, "new"), version: "2" }, named(1, "old")),
  )

  verdict = stale_name().judge(reading_at(second(60), [source], [target]), 10s)
  expect verdict is :undecided(suspect) and suspect.seen == second(61)
}

test "a repeated key is neither cleared nor blamed, and gets a whole delay once it's single" {
  (source, target) = ([named(1, "new")], [named(1, each("new", "old"))])
  first = Reading { ..reading_at(second(0), source, target), repeated: Set.of([id(1)]) }
  [suspect] = first.suspects() else panic("the key isn't a suspect")
  expect suspect.judge(Reading { ..first, began: second(60) }, 10s) == :undecided(suspect)

  verdict = suspect.judge(reading_at(second(60), source, target), 10s)
  if source == target {
    expect verdict is :caught_up
  } else {
    expect verdict is :undecided(latest) and latest.seen == second(61) and not latest.is_repeated
  }
}
