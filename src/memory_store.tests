import ./samples { id, named, noted }

test "each query is answered from the rows that it covers" {
  var store = MemoryStore()
  for number in reverse 0..10 { store.put(named(number, "old")) }
  store.put(named(2, "new"))
  store.remove(id(3))
  store.remove(id(99))

  range = KeyRange { from: id(2), until: id(9) }
  inside = [named(2, "new")] + [4, 5, 6, 7, 8].map(number => named(number, "old"))
  expect store.run(:summary(range)) == :summary(Summary.of(inside))
  expect store.run(:every_nth_key(range, 2)) == :keys([id(5), id(7)])
  expect store.run(:rows(range, 50)) == :rows(inside)
  expect store.run(:rows(KeyRange {}, 1)) == :rows([named(0, "old")])
  expect store.run(:rows_by_key(Set.of([id(2), id(3)]))) == :rows([named(2, "new")])
}

test "a repair is applied just if the store holds the row that was read, with its version" {
  read = noted(1, "bad")
  repair = each(
    Repair.delete(read),
    Repair.update(read, Map.of_pairs([("name", :text("good"))])),
    Repair.insert(noted(1, "good")),
  )

  held: Row? = each(none, read, noted(1, "bad", version: "2"), noted(1, "newer"))
  var store = MemoryStore()
  if held is some(row) { store.put(row) }
  is_as_read = if repair is :insert(_) { held is none } else { held == read }
  expect store.apply(repair) == is_as_read
  expect (store.get(id(1)) == held) != is_as_read
}

test "an update changes the row's version, so that undoing it doesn't let it be applied again" {
  var store = MemoryStore()
  store.put(noted(1, "a"))
  repair = Repair.update(noted(1, "a"), Map.of_pairs([("name", :text("b"))]))
  expect store.apply(repair)
  expect store.apply(:update(noted(1, "b", version: "1+"), Map.of_pairs([("name", :text("a"))])))
  expect not store.apply(repair)
}
