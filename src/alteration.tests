import ./samples { id, row_with }

test "only the fields that differ are alterations, and a null isn't an absent field" {
  source = row_with(1, [("same", "x"), ("lost", none), ("city", "Paris")])
  target = row_with(1, [("new", none), ("city", "Par"), ("same", "x")])
  expect between(source, target).map(change => "{change.field} {change.pattern}")
    == ["city truncated", "lost field_dropped", "new field_added"]
}

test "rows that differ have an alteration" (a: List<(Text, Text?)>, b: List<(Text, Text?)>) {
  (source, target) = (row_with(1, a), row_with(1, b))
  expect between(source, target).is_empty() == (source.fields == target.fields)
}

test "groups are by field and pattern, with the largest first" {
  var alterations = List<Alteration>()
  for number, (name, city) in [("ANNA", "Par"), ("Ann", "Paris"), ("An", "Paris")] {
    source = row_with(number, [("name", "Anna"), ("city", "Paris")])
    alterations.append(between(source, row_with(number, [("name", name), ("city", city)])))
  }

  groups = grouped(alterations)
  expect groups[0].alterations.map(change => change.key) == [id(1), id(2)]
  expect groups.map(group => "{group}") == [
    `name: truncated in 2 rows (1: "Anna" -> "Ann")`,
    `city: truncated in 1 row (0: "Paris" -> "Par")`,
    `name: letter case changed in 1 row (0: "Anna" -> "ANNA")`,
  ]
}

type Field = name | city
type Value = upper | cut | nulled

test "each alteration is in exactly one group, which is of its field and its pattern" (
  changes: List<(Field, Value)>,
) {
  var alterations = List<Alteration>()
  for number, (field, value) in changes {
    after: Text? = match value {
      :upper => "PARIS"
      :cut => "Par"
      :nulled => none
    }

    alterations.append(
      between(row_with(number, [(field.name, "Paris")]), row_with(number, [(field.name, after)]))
    )
  }

  groups = grouped(alterations)
  expect groups.size == Set.of(changes).size
  expect groups.flat_map(group => group.alterations).sorted_by(change => copy change.key)
    == alterations
  for group in groups {
    expect group.alterations.all(
      change => change.field == group.field and change.pattern == group.pattern
    )
  }
}
