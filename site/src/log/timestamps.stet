// Reads times as case systems and spreadsheets write them.
import time
import unicode

pub const day = 86_400_000

// Milliseconds since 1970. A time that names no zone is taken as written, as if it were in UTC.
pub type Time = Int where time.min_millis <= it <= time.max_millis

// How to read a date such as 03/04/2026.
pub table DateOrder | label: Str {
  day_first         | "Day first"
  month_first       | "Month first"
}

pub data Stamp { at: Time, has_clock: Bool }

pub fn parse(text: Str, order: DateOrder) -> Stamp? {
  lower = plainly_spaced(text).lower_ascii()
  (date_text, clock_text) = split_at_clock(lower)
  midnight = (try parse_date(date_text, order)).start_of_day().ms()
  since_midnight = if clock_text.is_empty() { 0 } else { try parse_clock(clock_text) }
  Stamp { at: try Time.of(midnight + since_midnight), has_clock: not clock_text.is_empty() }
}

// Databases pad a date with 00:00, even where another field has its time of day.
pub fn without_midnight(text: Str) -> Text {
  spaced = plainly_spaced(text)
  lower = spaced.lower_ascii()
  (date, clock) = split_at_clock(lower)
  if parse_clock(clock) == 0 { spaced[..date.size].trim() } else { text }
}

fn plainly_spaced(text: Str) -> Text { unicode.words(text).join(" ") }

// The clock begins with the digits before the first colon.
fn split_at_clock(text: Str) -> (Str, Str) {
  var start = text.find(':') else return (text, "")
  while start > 0 and text[start - 1].is_digit() { start -= 1 }
  date = text[..start]
  (date.strip_suffix("t") else date, text[start..])
}

fn parse_date(text: Str, order: DateOrder) -> time.Date? {
  spaced = text.replace("-", " ").replace("/", " ").replace(".", " ").replace(",", " ")
  [first, second, third] = spaced.words().list() else return none
  if month_named(first) is some(month) { return date_of(third, month, second) }
  month = month_named(second) else try number(second)
  if first.size == 4 { return date_of(first, month, third) }
  if order == :day_first or month_named(second) is not none { return date_of(third, month, first) }
  date_of(third, try number(first), second)
}

fn date_of(year_text: Str, month: Int, day_text: Str) -> time.Date? {
  year = match year_text.size {
    2 => 2000 + try number(year_text)
    4 => try number(year_text)
    else => return none
  }

  time.Date.of(year, month, try number(day_text))
}

fn month_named(word: Str) -> Int? {
  if word.size < 3 { return none }
  1 + try time.month_names.find_where(name => name.lower_ascii().starts_with(word))
}

// Returns the milliseconds since midnight in UTC, which an offset can take outside the day.
fn parse_clock(text: Str) -> Int? {
  (local, offset) = try split_offset(text)
  (digits, half_day) = split_half_day(local.trim())
  (whole, fraction) = digits.cut('.')
  (hour_text, minute, second) = match whole.split(':').list() {
    [h, m] if fraction is none => (h, try number(m), 0)
    [h, m, s] => (h, try number(m), try number(s))
    else => return none
  }

  var hour = try number(hour_text)
  if half_day is some(start) {
    if not 1 <= hour <= 12 { return none }
    hour = start + hour % 12
  }

  millis = if fraction is some(decimals) { try milliseconds(decimals) } else { 0 }
  (try time.TimeOfDay.of(hour, minute, second)).ms_since_midnight() + millis - offset
}

// Takes off "am" or "pm", and gives the hour at which that half of the day starts.
fn split_half_day(text: Str) -> (Str, Int?) {
  if text.strip_suffix("am") is some(rest) { return (rest.trim(), 0) }
  if text.strip_suffix("pm") is some(rest) { return (rest.trim(), 12) }
  (text, none)
}

// Takes off the zone, and gives how far ahead of UTC it is, in milliseconds.
fn split_offset(text: Str) -> (Str, Int)? {
  for name in ["z", "utc", "gmt"] {
    if text.strip_suffix(name) is some(rest) { return (rest, 0) }
  }

  if text.cut('+') is (rest, some(offset)) { return (rest, try parse_offset(offset)) }
  if text.cut('-') is (rest, some(offset)) { return (rest, -(try parse_offset(offset))) }
  (text, 0)
}

fn parse_offset(text: Str) -> Int? {
  digits = text.replace(":", "")
  value = try number(digits)
  (hours, minutes) = if digits.size <= 2 { (value, 0) } else { (value / 100, value % 100) }
  (try time.TimeOfDay.of(hours, minutes, 0)).ms_since_midnight()
}

fn milliseconds(decimals: Str) -> Int? {
  if not decimals.bytes.all(byte => byte.is_digit()) { return none }
  number("{decimals}000".first_bytes(3))
}

// No part of a time has more than four digits.
fn number(digits: Str) -> Int? {
  if digits.size > 4 { return none }
  digits.parse_digits(10)
}
