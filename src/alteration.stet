// Breaks altered rows down by field, and groups them to show what they have in common.

import ./key { RowKey }
import ./pattern { Cell, Pattern, pattern_of }
import ./printing { escaped }
import ./row { Row }

// One field of one row that differs.
pub data Alteration { key: RowKey, field: Text, source: Cell, target: Cell, pattern: Pattern }

// The alterations of one field that follow one pattern.
pub data Group { field: Text, pattern: Pattern, alterations: List<Alteration> }
  where not alterations.is_empty()

// Returns the fields in which two versions of a row differ, in the order of their names.
pub fn between(source: Row, target: Row) -> List<Alteration> {
  fields_of(source, target).filter_map(field => alteration_of(field, source, target))
}

// Returns the names of the fields that either row has, in order.
pub fn fields_of(a: Row, b: Row) -> List<Text> {
  claim every field: Text {
    result.has(field) == (a.fields.has(field) or b.fields.has(field))
  }

  Set.of(a.fields.keys() + b.fields.keys()).keys().sorted()
}

fn alteration_of(field: Str, source_row: Row, target_row: Row) -> Alteration? {
  source = cell_of(source_row, field)
  target = cell_of(target_row, field)
  if source == target { return none }
  Alteration { key: source_row.key, field, pattern: pattern_of(source, target), source, target }
}

pub fn cell_of(row: Row, field: Str) -> Cell {
  value = row.fields.get(field) else return :absent
  if value is some(text) { :text(text) } else { :null }
}

// The largest groups come first.
pub fn grouped(alterations: [Alteration]) -> List<Group> {
  alterations
    .group_by(alteration => (copy alteration.field, alteration.pattern))
    .map(((field, pattern), members) => Group { field, pattern, alterations: members })
    .sorted_by(group => (-group.alterations.size, group.field[..], Int(group.pattern)))
}

Group is Shown {
  fn text(self) -> Text {
    first = @alterations[0]
    example = "{first.key}: {first.source} -> {first.target}"
    rows = @alterations.size.with_noun("row", "rows")
    "{escaped(@field)}: {@pattern.description} in {rows} ({example})"
  }
}
