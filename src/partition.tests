import ./samples { id }

type Small = Int where 0 <= it < 10

test "however it's cut, each key is in exactly one range" (cuts: List<Small>) {
  var partition = Partition.whole(0)
  for cut in cuts { partition.cut_at(id(cut)) }
  ranges = List.filled_by(partition.values.size, index => partition.range(index))
  expect ranges.size == Set.of(cuts).size + 1
  for number in -1..=10 { expect ranges.count(range => range.has(id(number))) == 1 }
  for index, range in ranges { expect partition.find_range(range) == index }
}

test "both halves keep the value, and the range that was cut is gone" {
  var partition = Partition.whole(7)
  partition.cut_at(id(5))
  partition.set(1, 8)
  partition.cut_at(id(9))
  expect [4, 5, 9].map(number => copy partition.value_at(id(number))) == [7, 8, 8]
  expect partition.find_range(KeyRange { from: id(5) }) is none
}
