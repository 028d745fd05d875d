// Row keys and ranges of them.

import bytes { Bytes }
import ./printing { quoted }

pub type KeyColumn = int(Int) | text(Text)

// A row's primary key, of one column or several. Keys are ordered column by column, with numbers in
// numeric order and texts in the order of their UTF-8 bytes.
//
// The columns are encoded so that comparing the bytes gives that order.
pub type RowKey { internal readonly encoded: List<u8> }

RowKey is Ordered
pub RowKey is Bytes

const int_tag: u8 = 1
const text_tag: u8 = 2
const text_end: u8 = 0
const sign_bit: u64 = 1 << 63

pub fn RowKey.of(columns: [KeyColumn]) -> RowKey {
  var encoded = List<u8>()
  for column in columns {
    match column {
      :int(number) => {
        encoded.push(int_tag)
        encoded.put_be64(u64.wrap(number) ^ sign_bit)
      }
      :text(text) => {
        // UTF-8 has no byte 255, so adding 1 keeps the order and leaves 0 free to mark the end.
        encoded.push(text_tag)
        for byte in text.bytes { encoded.push(byte + 1) }
        encoded.push(text_end)
      }
    }
  }

  RowKey { encoded }
}

pub fn RowKey.of_int(number: Int) -> RowKey { RowKey.of([:int(number)]) }
pub fn RowKey.of_text(text: Str) -> RowKey { RowKey.of([:text(text)]) }

pub fn RowKey.columns(self) -> List<KeyColumn> {
  decode(@encoded) else panic("a key is only ever encoded by RowKey.of")
}

// Returns none unless the key is a single number.
pub fn RowKey.as_int(self) -> Int? {
  if @columns() is [:int(number)] { number } else { none }
}

// Returns none unless the key is a single text.
pub fn RowKey.as_text(self) -> Text? {
  if @columns() is [:text(text)] { text } else { none }
}

fn decode(encoded: [u8]) -> List<KeyColumn>? {
  var columns = List<KeyColumn>(), rest = encoded
  while not rest.is_empty() {
    decreases rest.size

    if rest[0] == int_tag {
      columns.push(:int(Int.wrap((try rest.be64(1)) ^ sign_bit)))
      rest = rest[9..]
    } else {
      (shifted, after) = rest[1..].cut(text_end)
      columns.push(:text(try shifted.map(byte => byte - 1).into_text()))
      rest = try after
    }
  }

  columns
}

KeyColumn is Shown {
  fn text(self) -> Text {
    match self {
      :int(number) => "{number}"
      :text(text) => quoted(text)
    }
  }
}

RowKey is Shown {
  fn text(self) -> Text {
    columns = @columns().map(column => "{column}")
    if columns is [only] { only } else { "({columns.join(", ")})" }
  }
}

// The keys from `from` up to but not including `until`. An end that's none is open, so
// `KeyRange {}` is the whole key space.
pub data KeyRange { from: RowKey? = none, until: RowKey? = none }

pub fn KeyRange.has(self, key: RowKey) -> Bool {
  not (@from is some(from) and key < from) and not (@until is some(until) and key >= until)
}

pub spec fn KeyRange.is_within(self, other: KeyRange) -> Bool {
  every key: RowKey {
    if @has(key) { other.has(key) }
  }
}

pub spec fn KeyRange.is_overlap_of(self, a: KeyRange, b: KeyRange) -> Bool {
  every key: RowKey { @has(key) == (a.has(key) and b.has(key)) }
}

KeyRange is Shown {
  fn text(self) -> Text {
    "{@from.map(key => "{key}") else ""}..{@until.map(key => "{key}") else ""}"
  }
}
