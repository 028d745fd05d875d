import ./samples { named, row_with }

test "a summary ignores the order of rows, the order of fields, and versions" {
  one = [row_with(1, [("a", "x"), ("b", none)]), named(2, "Bo")]
  other = [Row { ..named(2, "Bo"), version: "9" }, row_with(1, [("b", none), ("a", "x")])]
  expect Summary.of(one) == Summary.of(other)
  expect Summary.of(one).count == 2
}

test "rows that are easily confused have different fingerprints" {
  rows = [
    row_with(1, []),
    row_with(2, []),
    row_with(1, [("a", none)]),
    row_with(1, [("a", "")]),
    row_with(1, [("a", "bc")]),
    row_with(1, [("ab", "c")]),
    row_with(1, [("a", ""), ("b", "c")]),
    row_with(1, [("a", "c"), ("b", "")]),
  ]

  expect Set.of(rows.map(row => Summary.of([row]).fingerprint)).size == rows.size
}

test "swapping two rows' values changes the fingerprint" {
  expect Summary.of([named(1, "Al"), named(2, "Bo")])
    != Summary.of([named(1, "Bo"), named(2, "Al")])
}

// The two stores may be summarized by different releases of this package. The value comes from
// Python's hashlib.
expect Summary.of([row_with(1, [("b", none), ("a", "x")])]).fingerprint
  == "97c1be29a7c696b91213ca7482715e09"
