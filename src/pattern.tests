import time { Date }

fn of_texts(before: Str, after: Str) -> Pattern { pattern_of(:text(before), :text(after)) }

test "nulls and absent fields" {
  expect pattern_of(:null, :absent) is :field_dropped
  expect pattern_of(:absent, :null) is :field_added
  expect pattern_of(:text(""), :null) is :nulled
  expect pattern_of(:null, :text("")) is :null_replaced
  expect of_texts("Ann", "") is :emptied
}

test "numbers" {
  for (before, after) in [
    ("1.50", "1.5"),
    ("007", "7"),
    ("+3", "3.0"),
    ("-0", "0"),
    (".5", "0.5"),
  ] {
    expect of_texts(before, after) is :reformatted
  }

  for (before, after) in [("1.239", "1.23"), ("1.235", "1.240"), ("9.99", "10"), ("-0.001", "0")] {
    expect of_texts(before, after) is :rounded
  }

  for (before, after) in [
    ("1.234", "1.24"),
    ("-5", "5"),
    ("15", "1.5"),
    ("1.5", "15"),
    ("0", "-"),
  ] {
    expect of_texts(before, after) is :other
  }

  expect of_texts("5551234567", "55512345") is :truncated
}

test "times" {
  expect of_texts("2026-03-04T05:06:07Z", "2026-03-04 06:06:07+01") is :reformatted
  expect of_texts("2026-03-04 05:06:07", "2026-03-03 23:36:07") is :time_shifted
  expect of_texts("2026-03-04 05:00:00", "2026-03-04 00:00:00") is :time_shifted
  expect of_texts("2026-03-04 05:00:00", "2026-03-04") is :rounded
  expect of_texts("2026-03-04 05:06:07.8", "2026-03-04 05:06:08") is :rounded
  expect of_texts("1960-03-04T05:06:07.123456789Z", "1960-03-04T05:06:07.123456Z") is :rounded
  expect of_texts("2026-03-04 05:06:07", "2026-03-04 05:06:09") is :other
  expect of_texts("2026-03-04", "2026-03-05") is :other
}

test "two numbers aren't compared as times, but a number and a date are" {
  expect of_texts("48210111", "4821011") is :truncated
  expect of_texts("10010101", "1001001") is :other
  expect of_texts("20260304", "2026-03-04") is :reformatted
  expect of_texts("10.50", "10.5") is :reformatted
}

test "texts" {
  expect of_texts("Bartholomew", "Bartholo") is :truncated
  expect of_texts("Zoë Smith", "Zo\u{fffd}") is :truncated
  expect of_texts("Ann ", "Ann") is :whitespace_changed
  expect of_texts("a\r\nb", "a\nb") is :whitespace_changed
  expect of_texts("Zoë", "Zoe\u{308}") is :renormalized
  expect of_texts("Straße", "STRASSE") is :case_changed
  expect of_texts("Zoë", "ZoÃ«") is :misdecoded
  expect of_texts("it’s", each("itâ€™s", "itâ\u{80}\u{99}s")) is :misdecoded
  expect of_texts("Zoë 🙂", "Zoë ?") is :characters_replaced
  expect of_texts("Ann", each("An?", "Anna", "Ann\u{fffd}", "\u{fffd}")) is :other
}

test "a text that lost its end is truncated" (kept: Text, lost: Text) {
  expect of_texts("{kept}x{lost}y", "{kept}x") is :truncated
}

type FourDigits = Int where 1000 <= it <= 9999

// Few numbers can be read as dates, so these are drawn on purpose.
fn numbers_that_spell(date: Date) -> List<Int> {
  [date.year * 10_000 + date.month * 100 + date.day, date.year * 1000 + date.day_of_year()]
}

test "a whole number that's replaced by another was either truncated or changed" (
  year: FourDigits,
  day: u8,
  others: (Size, Size),
) {
  date = Date.of(year, 1, 1)?.plus_days(day) else panic("the date is in that year")
  numbers = numbers_that_spell(date) + [others.0, others.1]
  for before in numbers {
    for after in numbers.filter(number => number != before) {
      expected: Pattern = if "{before}".starts_with("{after}") { :truncated } else { :other }
      expect of_texts("{before}", "{after}") == expected
    }
  }
}

test "any two texts can be compared" (before: Text, after: Text) {
  expect (of_texts(before, after) is :emptied) == after.is_empty()
}
