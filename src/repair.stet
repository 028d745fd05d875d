// What to do to the target to put a wrong row right.

import ./alteration { cell_of, fields_of }
import ./key { RowKey }
import ./pattern { Cell }
import ./row { Row }
import ./suspect { Finding }

// Apply a repair only if the target still holds just what it `expected`, or it could overwrite a
// later write.
pub type Repair =
  | delete(held: Row)
  // Set each of these fields to a text or to null, or remove it if it's to be absent.
  | update(held: Row, changes: Map<Text, Cell>)
  | insert(Row)

internal fn Repair.of(finding: Finding) -> Repair {
  match (finding.source, finding.target) {
    (none, some(held)) => :delete(held)
    (some(wanted), some(held)) => :update(held, changes_to(wanted, held))
    (some(wanted), none) => :insert(wanted)
    (none, none) => panic("a finding's rows differ")
  }
}

fn changes_to(wanted: Row, held: Row) -> Map<Text, Cell> {
  var changes = Map<Text, Cell>()
  for field in fields_of(wanted, held) {
    cell = cell_of(wanted, field)
    if cell != cell_of(held, field) { changes[field] = cell }
  }

  changes
}

pub fn Repair.key(self) -> RowKey {
  match self {
    :delete(row) | :update(row, _) | :insert(row) => row.key
  }
}

// What the target held when the check read it: the row with its version, or no row.
pub fn Repair.expected(self) -> Row? {
  match self {
    :delete(held) | :update(held, _) => held
    :insert(_) => none
  }
}

// A plan's repairs are in this order.
internal fn Repair.phase(self) -> Int {
  match self {
    :delete(_) => 0
    :update(_, _) => 1
    :insert(_) => 2
  }
}

// Why a plan was refused.
pub data TooManyDeletes { deletes: Size, max_deletes: Size }

TooManyDeletes is Shown {
  fn text(self) -> Text {
    "the plan has {@deletes.with_noun("delete", "deletes")}, and max_deletes is {@max_deletes}"
  }
}
