// Shorthand that the other tests share.

import ./key { RowKey }
import ./row { Row }

pub fn id(number: Int) -> RowKey { RowKey.of_int(number) }

pub fn row_with(number: Int, take fields: List<(Text, Text?)>) -> Row {
  Row { key: id(number), fields: Map.of_pairs(fields) }
}

pub fn named(number: Int, name: Str) -> Row { row_with(number, [("name", name)]) }

pub fn second(number: Int) -> Moment { Moment.from_seconds(number) }
