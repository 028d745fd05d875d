import ./samples { id, named, second }

const limits = Options { delay: 10s, row_limit: 2, fan_out: 4, max_rechecks: 2, max_depth: 1 }

fn Segment.asks(self, side: Side) -> Query? { @query(side, KeyRange {}, limits) }

// Gives a reply that took one second.
fn Segment.give(edit self, side: Side, reply: Reply, began: Int = 0) {
  query = @asks(side) else panic("nothing is needed from the {side}")
  exchange = Exchange { side, query, reply, began: second(began), ended: second(began + 1) }
  _ = @accept(exchange, limits)
}

fn Segment.give_counts(edit self, source: Size, target: Size, began: Int = 0) {
  @give(:source, :summary(Summary { count: source, fingerprint: "a" }), began)
  @give(:target, :summary(Summary { count: target, fingerprint: "b" }), began)
}

fn Segment.give_reading(edit self, source: List<Row>, target: List<Row>, began: Int) {
  @give(:target, :rows(target), began)
  @give(:source, :rows(source), began + 1)
}

test "summaries match only if both their counts and their fingerprints do" {
  var segment = Segment()
  segment.give(:target, :summary(Summary { count: 9, fingerprint: "a" }))
  expect segment.asks(:target) is none and segment.status() is :unchecked
  (count, fingerprint) = (each(9, 10), each("a", "b"))
  segment.give(:source, :summary(Summary { count, fingerprint }))
  expect (segment.status() is :matched) == (count == 9 and fingerprint == "a")
}

test "a large range is split by the keys of the side that has more" {
  (source, target, larger) = each((100, 0, Side.source), (0, 100, Side.target))
  var segment = Segment()
  segment.give_counts(source, target)
  expect segment.asks(larger) == :every_nth_key(KeyRange {}, 25)
}

test "a range that has outgrown the limit is counted again, but not forever" {
  var segment = Segment()
  too_many = Reply.rows([named(1, "a"), named(2, "b"), named(3, "c")])
  segment.give_counts(2, 2)
  segment.give(:target, too_many)
  segment.give_counts(2, 0)
  segment.give(:target, :rows([]))
  segment.give(:source, too_many, 1)
  expect segment.is_finished() and segment.status() is :unchecked
}

test "a reply with fewer rows than its store counted isn't compared, and the range is halved" {
  side = each(Side.all)
  var segment = Segment()
  segment.give_counts(2, 2)
  if side is :source { segment.give(:target, :rows([named(1, "a"), named(2, "b")])) }
  segment.give(side, :rows([named(1, "a")]), 1)
  expect segment.suspects.is_empty() and segment.asks(side) == :every_nth_key(KeyRange {}, 1)
}

test "a range whose rows were deleted after they were counted is counted again" {
  var segment = Segment()
  segment.give_counts(0, 2)
  segment.give(:target, :rows([]))
  expect Side.all.all(side => segment.asks(side) == :summary(KeyRange {}))
}

test "only the rows that differed are read again, and not before the delay has passed" {
  var segment = Segment()
  segment.give_counts(2, 1)
  segment.give_reading([named(1, "a"), named(2, "b")], [named(1, "a")], 0)
  expect segment.status() is :unchecked
  expect segment.asks(:target) == :rows_by_key(Set.of([id(2)])) and segment.asks(:source) is none
  expect segment.give(:target, :rows([]), 12) fails :not_needed
  segment.give_reading([named(2, "b")], [], 13)
  expect segment.is_finished() and segment.status() is :mismatched
}

test "the source's read can't begin until the target's has ended" {
  var segment = Segment()
  segment.give_counts(1, 0)
  segment.give(:target, :rows([]), 5)
  expect segment.asks(:source) is not none
  expect segment.give(:source, :rows([]), 5) fails :not_needed
}

test "a row that keeps changing leaves its range unchecked" {
  var segment = Segment()
  for round in 0..3 {
    (source, target) = ([named(1, "{round + 1}")], [named(1, "{round}")])
    if round > 0 { segment.give_reading(source, target, round * 20) }
    segment.give_counts(1, 1, round * 20 + 2)
    segment.give_reading(source, target, round * 20 + 3)
  }

  expect segment.is_finished() and segment.status() is :unchecked
  expect segment.suspects.map(suspect => suspect.key) == [id(1)]
}
