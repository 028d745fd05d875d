// Rows, and the summaries that stand in for many of them.

import sha256 { Sha256 }
import u128 { U128 }
import ./key { RowKey }

// A record as one store holds it. Each field is a text, or none for a null, and the caller has to
// write a value the same way for both stores.
//
// `version` is anything that changes with every write to the row, such as a transaction id. It's
// only compared with an earlier read of the same store, to notice a row that changed and changed
// back. So both stores need one, but they needn't be alike.
pub data Row { key: RowKey, fields: Map<Text, Text?>, version: Text? = none }

// How many rows a store has in a range, and a fingerprint of their keys and fields. Any fingerprint
// will do if both stores work it out the same way.
pub data Summary { count: Size, fingerprint: Text }

// Summarizes rows that are given one at a time, in any order. The fingerprint is the sum of the
// first 128 bits of each row's SHA-256.
pub type Summarizer { count: Size = 0, sum: U128 = u128.zero }

pub fn Summarizer.new() -> Summarizer { Summarizer {} }

pub fn Summarizer.add(edit self, row: Row) {
  @count += 1
  @sum = @sum.wrapping_add(hash_of(row))
}

pub fn Summarizer.summary(self) -> Summary { Summary { count: @count, fingerprint: @sum.hex(32) } }

pub fn Summary.of(rows: [Row]) -> Summary {
  var summarizer = Summarizer()
  for row in rows { summarizer.add(row) }
  summarizer.summary()
}

// UTF-8 has neither of these bytes, so no text can pass for the end of another or for a null.
const end_mark: [u8; 1] = [0xff]
const null_mark: [u8; 1] = [0xfe]

fn hash_of(row: Row) -> U128 {
  var hash = Sha256()
  hash.add(u64(row.key.encoded.size).be_bytes())
  hash.add(row.key.encoded)
  for field in row.fields.entry_list().sorted_by(field => field.key[..]) {
    hash.add(field.key)
    hash.add(end_mark)
    if field.value is some(text) { hash.add(text) } else { hash.add(null_mark) }
    hash.add(end_mark)
  }

  digest = hash.digest()
  (some(high), some(low)) = (digest.be64(0), digest.be64(8)) else panic("a digest has 32 bytes")
  U128 { high, low }
}
