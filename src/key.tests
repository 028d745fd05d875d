test "a key gives back its columns" (columns: List<KeyColumn>) {
  expect RowKey.of(columns).columns() == columns
}

test "keys are ordered as their columns are" (a: (Text, Int), b: (Text, Int)) {
  expect (RowKey.of_text(a.0) < RowKey.of_text(b.0)) == (a.0 < b.0)
  expect (RowKey.of_int(a.1) < RowKey.of_int(b.1)) == (a.1 < b.1)
  expect (RowKey.of([:text(a.0), :int(a.1)]) < RowKey.of([:text(b.0), :int(b.1)])) == (a < b)
}

test "a text comes before a longer one, whatever column follows it" {
  expect RowKey.of([:text("a"), :int(Int.max_value())]) < RowKey.of([:text("a\u{0}"), :int(0)])
}

test "a key of one column can be read as just that" {
  expect RowKey.of_int(-7).as_int() == -7 and RowKey.of_int(-7).as_text() is none
  expect RowKey.of_text("7").as_text() == "7" and RowKey.of_text("7").as_int() is none
  expect RowKey.of([:int(1), :int(2)]).as_int() is none
}

test "a range has its start and not its end" {
  range = KeyRange { from: RowKey.of_int(2), until: RowKey.of_int(4) }
  expect [1, 2, 3, 4].filter(id => range.has(RowKey.of_int(id))) == [2, 3]
  expect KeyRange {}.has(RowKey.of([]))
}

expect "{RowKey.of([:text("eu"), :int(7)])}" == `("eu", 7)`
expect "{KeyRange { from: RowKey.of_int(5) }}" == "5.."
