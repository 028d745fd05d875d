import ./samples { id, named }

fn teens() -> KeyRange { KeyRange { from: id(13), until: id(20) } }

test "rows are accepted in any order" {
  rows = Reply.rows([named(19, "Bo"), named(13, "Al")]).into_rows(:rows(teens(), 5))
  expect rows.by_key == Map.of_pairs([(id(13), named(13, "Al")), (id(19), named(19, "Bo"))])
}

test "a key that wasn't asked for is refused" {
  query = each(Query.rows(teens(), 5), Query.rows_by_key(Set.of([id(13)])))
  expect Reply.rows([named(20, "Al")]).into_rows(query) fails :unexpected_key(_)
  expect Reply.keys([id(12)]).into_keys(:every_nth_key(teens(), 2)) fails :unexpected_key(_)
}

test "two rows with one key are both counted, and the key is noted" {
  twice = Reply.rows([named(13, "Al"), named(14, "Cy"), named(13, "Bo")])
  rows = twice.into_rows(:rows(teens(), 5))
  expect rows.count == 3 and rows.repeated == Set.of([id(13)])
}

test "a reply of another kind is refused, even if it's empty" {
  expect Reply.keys([]).into_rows(:rows(teens(), 5)) fails :wrong_kind
  expect Reply.rows([]).into_keys(:every_nth_key(teens(), 2)) fails :wrong_kind
  expect Reply.rows([]).into_summary() fails :wrong_kind
}
