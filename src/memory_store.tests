import ./samples { id, named }

test "each query is answered from the rows that it covers" {
  var store = MemoryStore()
  for number in reverse 0..10 { store.put(named(number, "old")) }
  store.put(named(2, "new"))
  store.remove(id(3))
  store.remove(id(99))

  range = KeyRange { from: id(2), until: id(9) }
  inside = [named(2, "new")] + [4, 5, 6, 7, 8].map(number => named(number, "old"))
  expect store.run(:summary(range)) == :summary(Summary.of(inside))
  expect store.run(:every_nth_key(range, 2)) == :keys([id(5), id(7)])
  expect store.run(:rows(range, 50)) == :rows(inside)
  expect store.run(:rows(KeyRange {}, 1)) == :rows([named(0, "old")])
  expect store.run(:rows_by_key(Set.of([id(2), id(3)]))) == :rows([named(2, "new")])
}
