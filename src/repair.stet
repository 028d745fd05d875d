// What to do to the target to put a wrong row right.

import ./alteration { cell_of, fields_of }
import ./key { RowKey }
import ./pattern { Cell }
import ./row { Row }
import ./suspect { Finding }

// Apply a repair only if the target still holds just what it `expected`, or it could overwrite a
// later write.
pub type Repair =
  | delete(held: Row)
  // Set each of these fields to a text or to null, or remove it if it's to be absent.
  | update(held: Row, changes: Map<Text, Cell>)
  | insert(Row)

internal fn Repair.of(finding: Finding) -> Repair {
  claim result.is_for(finding)

  match (finding.source, finding.target) {
    (none, some(held)) => :delete(held)
    (some(wanted), some(held)) => :update(held, changes_to(wanted, held))
    (some(wanted), none) => :insert(wanted)
    (none, none) => panic("a finding's rows differ")
  }
}

fn changes_to(wanted: Row, held: Row) -> Map<Text, Cell> {
  claim are_changes_to(wanted, held, result)

  var changes = Map<Text, Cell>()
  fields = fields_of(wanted, held)
  for at, field in fields {
    invariant every name: Text {
      changes.get(name) == if fields[..at].has(name) { change_to(wanted, held, name) } else { none }
    }

    cell = cell_of(wanted, field)
    if cell != cell_of(held, field) { changes[field] = cell }
  }

  changes
}

pub fn Repair.key(self) -> RowKey {
  match self {
    :delete(row) | :update(row, _) | :insert(row) => row.key
  }
}

// What the target held when the check read it: the row with its version, or no row.
pub fn Repair.expected(self) -> Row? {
  match self {
    :delete(held) | :update(held, _) => held
    :insert(_) => none
  }
}

// A plan's repairs are in this order.
internal fn Repair.phase(self) -> Int {
  match self {
    :delete(_) => 0
    :update(_, _) => 1
    :insert(_) => 2
  }
}

// Whether this repair expects the target's row, and turns it into the source's.
pub spec fn Repair.is_for(self, finding: Finding) -> Bool {
  identical(@expected(), finding.target) and match self {
    :delete(_) => finding.source is none
    :update(held, changes) =>
      finding.source is some(wanted) and are_changes_to(wanted, held, changes)
    :insert(row) => identical(finding.source, some(row))
  }
}

// Whether these name just the fields that differ, each with what's wanted there.
spec fn are_changes_to(wanted: Row, held: Row, changes: Map<Text, Cell>) -> Bool {
  every field: Text { changes.get(field) == change_to(wanted, held, field) }
}

spec fn change_to(wanted: Row, held: Row, field: Text) -> Cell? {
  if wanted.fields.get(field) == held.fields.get(field) { none } else { cell_of(wanted, field) }
}

// Why a plan was refused.
pub data TooManyDeletes { deletes: Size, max_deletes: Size }

TooManyDeletes is Shown {
  fn text(self) -> Text {
    "the plan has {@deletes.with_noun("delete", "deletes")}, and max_deletes is {@max_deletes}"
  }
}
