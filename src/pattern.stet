// Guesses how a value was altered. A pattern only describes a difference, and never excuses one.

import big { Nat }
import unicode
import zone { Zone }
import ./printing { quoted }

pub table Pattern     | description: Str {
  field_dropped       | "field dropped"
  field_added         | "field added"
  nulled              | "set to null"
  null_replaced       | "null replaced by a value"
  emptied             | "emptied"
  reformatted         | "same number or time, written another way"
  rounded             | "rounded"
  time_shifted        | "shifted by a time zone's offset"
  whitespace_changed  | "whitespace changed"
  renormalized        | "Unicode normal form changed"
  case_changed        | "letter case changed"
  misdecoded          | "UTF-8 read as Latin-1 or Windows-1252"
  characters_replaced | "characters replaced by placeholders"
  truncated           | "truncated"
  other               | "changed in some other way"
}

// What one store has for a field of a row.
pub type Cell = absent | null | text(Text)

Cell is Shown {
  fn text(self) -> Text {
    match self {
      :absent => "absent"
      :null => "null"
      :text(text) => quoted(text)
    }
  }
}

// Returns the first pattern that fits two cells that differ.
pub fn pattern_of(source: Cell, target: Cell) -> Pattern {
  if target is :absent { return :field_dropped }
  if source is :absent { return :field_added }
  :text(after) = target else return :nulled
  :text(before) = source else return :null_replaced
  if after.is_empty() { return :emptied }

  // Digits alone can spell a date, and two different numbers can spell the same one.
  by_value = if Number.parse(before) is some(held) and Number.parse(after) is some(copied) {
    number_pattern(held, copied)
  } else {
    time_pattern(before, after)
  }

  by_value else text_pattern(before, after)
}

// A decimal number, with no zeros at the end of its fraction.
data Number { is_negative: Bool, whole: Str, fraction: Str }

fn Number.parse(text: Str) -> Number? {
  (whole, after_point) = (text.strip_prefix("-") else text.trim_prefix("+")).cut('.')
  fraction = after_point else ""
  digits = whole + fraction
  if digits.is_empty() or not digits.bytes.all(byte => byte.is_digit()) { return none }

  Number {
    is_negative: text.starts_with("-"),
    whole,
    fraction: unicode.split_suffix_where(fraction, digit => digit == '0').0,
  }
}

// Returns the digits up to this many decimal places, as a whole number.
fn Number.units(self, places: Size) -> Nat? {
  Nat.parse_decimal("0{@whole}{@fraction.first_bytes(places)}")
}

fn number_pattern(source: Number, target: Number) -> Pattern? {
  places = target.fraction.size
  if places > source.fraction.size { return none }

  kept = try source.units(places)
  found = try target.units(places)
  if source.is_negative != target.is_negative and not found.is_zero() { return none }

  first_lost = source.fraction.get(places) else {
    return if found == kept { :reformatted } else { none }
  }

  is_rounded_up = first_lost >= '5' and found == kept.add(Nat.from_u64(1))
  if found == kept or is_rounded_up { :rounded } else { none }
}

// A time with no offset is taken to be in UTC.
fn nanoseconds_of(text: Str) -> i128? {
  parsed = try zone.parse_iso8601(text)
  moment = parsed.moment() else {
    :unique(in_utc) = parsed.moment_in(Zone.new_utc()) else panic("UTC's clocks never jump")
    in_utc
  }

  i128(moment.ms()) * 1_000_000 + parsed.extra_nanos
}

fn nanoseconds_in(duration: Duration) -> i128 { i128(duration.micros()) * 1000 }

const time_precisions = [1us, 1ms, 1s, 1m, 24h]
const zone_step = 15m
const widest_zone_offset = 14h

fn time_pattern(before: Str, after: Str) -> Pattern? {
  source = try nanoseconds_of(before)
  target = try nanoseconds_of(after)
  gap = max(source - target, target - source)
  if gap == 0 { return :reformatted }

  // A date alone was more likely cut from a time than shifted to midnight.
  is_zone_offset =
    gap % nanoseconds_in(zone_step) == 0 and gap <= nanoseconds_in(widest_zone_offset)
  if is_zone_offset and after.size > "YYYY-MM-DD".size { return :time_shifted }

  is_rounded = time_precisions.map(nanoseconds_in).any(step => gap < step and target % step == 0)
  if is_rounded { :rounded } else { none }
}

fn text_pattern(before: Str, after: Str) -> Pattern {
  if unicode.words(before) == unicode.words(after) { return :whitespace_changed }
  if unicode.nfc(before) == unicode.nfc(after) { return :renormalized }
  if unicode.fold_full(before) == unicode.fold_full(after) { return :case_changed }
  if is_misdecoded(before, after) { return :misdecoded }
  if has_placeholders(before, after) { return :characters_replaced }

  // A cut in the middle of a character may leave a placeholder at the end.
  kept = after.trim_suffix("\u{fffd}")
  if 0 < kept.size < before.size and before.starts_with(kept) { :truncated } else { :other }
}

// Windows-1252 is Latin-1, except that it has these for the bytes from 0x80 to 0x9f.
const windows_1252_extras = "€\u{81}‚ƒ„…†‡ˆ‰Š‹Œ\u{8d}Ž\u{8f}\u{90}‘’“”•–—˜™š›œ\u{9d}žŸ".char_list()

// Whether each byte became a character of its own.
fn is_misdecoded(before: Str, after: Str) -> Bool {
  characters = after.char_list()
  characters.size == before.size and every at, byte in before.bytes {
    characters[at] == Char(byte) or characters[at] == windows_1252_extras.get(Int(byte) - 0x80)
  }
}

// Whether the only change is that characters outside ASCII became placeholders.
fn has_placeholders(before: Str, after: Str) -> Bool {
  (source, target) = (before.char_list(), after.char_list())
  source.size == target.size and every at, character in source {
    target[at] == character or character.utf8_size() > 1 and target[at] is '?' | '\u{fffd}'
  }
}
