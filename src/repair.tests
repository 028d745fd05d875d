import ./memory_store { MemoryStore }
import ./report { Report }
import ./row { Row }
import ./samples { id, noted, noted_store, row_with }
import /tests/bench { Bench }

fn report_on(source: MemoryStore, target: MemoryStore) -> Report {
  var bench = Bench { source, target }
  bench.finish()
}

test "a plan has the deletes, the updates and then the inserts, each in key order" {
  var source = noted_store(10), target = noted_store(10)
  for number in [9, 4] { source.remove(id(number)) }
  for number in [6, 0] { target.remove(id(number)) }
  for number in [7, 2] { target.put(noted(number, "row", version: "8")) }

  plan = report_on(source, target).repair_plan(max_deletes: 2)
  expect plan == [
    :delete(noted(4, "row 4")),
    :delete(noted(9, "row 9")),
    :update(noted(2, "row", version: "8"), Map.of_pairs([("name", :text("row 2"))])),
    :update(noted(7, "row", version: "8"), Map.of_pairs([("name", :text("row 7"))])),
    :insert(noted(0, "row 0")),
    :insert(noted(6, "row 6")),
  ]

  expect plan.map(repair => repair.key()) == [4, 9, 2, 7, 0, 6].map(id)
  expect plan.all(repair => repair.expected() == target.get(repair.key()))
}

test "a plan with too many deletes is refused whole, and says how many it has" {
  report = report_on(MemoryStore(), noted_store(3))
  expect report.repair_plan(2) fails TooManyDeletes { deletes: 3, max_deletes: 2 }
  expect "{TooManyDeletes { deletes: 3, max_deletes: 2 }}"
    == "the plan has 3 deletes, and max_deletes is 2"
}

test "an update names just the fields that differ" {
  var source = MemoryStore(), target = MemoryStore()
  source.put(row_with(1, [("a", "x"), ("b", none), ("d", "same")]))
  target.put(row_with(1, [("d", "same"), ("c", "z"), ("b", "y"), ("a", none)]))
  [:update(_, changes)] = report_on(source, target).repair_plan(0) else panic("row 1 is altered")
  expect changes.into_list() == [("a", :text("x")), ("b", :null), ("c", :absent)]
}

// A row's fields, each of which may be null, and its version.
data Held { fields: Map<Field, Text?>, version: Text? }

type Field = a | b | c

fn Held.at(self, number: Int) -> Row {
  Row { ..row_with(number, @fields.map((field, value) => (field.name, value))), version: @version }
}

type Pair = same(Held) | apart(source: Held?, target: Held?)

test "on stores at rest, a plan makes every wrong row agree, just once, and changes no other" (
  pairs: List<Pair>,
) {
  var source = MemoryStore(), target = MemoryStore()
  for number, pair in pairs {
    (in_source, in_target) = match pair {
      :same(held) => (some(held), some(Held { ..held, version: "the target's own" }))
      :apart(first, second) => (first, second)
    }

    if in_source is some(held) { source.put(held.at(number)) }
    if in_target is some(held) { target.put(held.at(number)) }
  }

  before = copy target
  plan = report_on(source, target).repair_plan(pairs.size)
  for repair in plan { expect target.apply(repair) }
  for repair in plan { expect not target.apply(repair) }
  for key in List.filled_by(pairs.size, id) {
    expect target.get(key)?.fields == source.get(key)?.fields
    if before.get(key)?.fields == source.get(key)?.fields {
      expect target.get(key) == before.get(key)
    }
  }
}
