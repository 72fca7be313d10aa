// Reads times as case systems and spreadsheets write them.
import time
import unicode

pub const day = 86_400_000

// Milliseconds since 1970. A time that names no zone is taken as written, as if it were in UTC.
pub type Time = Int where time.min_millis <= it <= time.max_millis

// How far a zone's clocks are ahead of UTC, in milliseconds.
pub type Offset = Int where -day < it < day

// How to read a date such as 03/04/2026.
pub table DateOrder | label: Str {
  day_first         | "Day first"
  month_first       | "Month first"
}

// A date alone is at its midnight in UTC. `offset` is none unless the text names a zone.
pub data Stamp { at: Time, has_clock: Bool, offset: Offset? }

// The date that a zone's clocks show, in days since 1970.
pub fn date_in(offset: Offset, at: Time) -> Int {
  claim result * day <= at + offset < (result + 1) * day

  (Int(at) + offset).floor_div(day)
}

pub fn is_start_of_day(at: Time, offset: Offset) -> Bool {
  (at + offset) % day == 0 or at == time.min_millis
}

// When a date begins in a zone. East of UTC, the year 0 begins before any Time, so it starts late.
pub fn start_of_day(date: Int, offset: Offset) -> Time {
  proved require time.min_millis <= date * day <= time.max_millis

  claim date_in(offset, result) == date and is_start_of_day(result, offset)

  max(date * day - offset, time.min_millis)
}

pub fn parse(text: Str, order: DateOrder) -> Stamp? {
  lower = plainly_spaced(text).lower_ascii()
  (date_text, clock_text) = split_at_clock(lower)
  midnight = (try parse_date(date_text, order)).start_of_day().ms()
  if clock_text.is_empty() {
    return Stamp { at: try Time.of(midnight), has_clock: false, offset: none }
  }

  (since_midnight, offset) = try parse_clock(clock_text)
  Stamp { at: try Time.of(midnight + since_midnight), has_clock: true, offset }
}

// For when it isn't yet known whether the day or the month comes first.
pub fn time_in(text: Str) -> Time? {
  (parse(text, :day_first) else try parse(text, :month_first)).at
}

pub fn is_time(text: Str) -> Bool { time_in(text) is not none }

// Databases pad a date with 00:00, even where another field has its time of day.
pub fn without_midnight(text: Str) -> Text {
  spaced = plainly_spaced(text)
  lower = spaced.lower_ascii()
  (date, clock) = split_at_clock(lower)
  if parse_clock(clock) is some((0, _)) { spaced[..date.size].trim() } else { text }
}

fn plainly_spaced(text: Str) -> Text { unicode.words(text).join(" ") }

// The clock begins with the digits before the first colon.
fn split_at_clock(text: Str) -> (Str, Str) {
  var start = text.find(':') else return (text, "")
  while start > 0 and text[start - 1].is_digit() { start -= 1 }
  date = text[..start]
  (date.strip_suffix("t") else date, text[start..])
}

fn parse_date(text: Str, order: DateOrder) -> time.Date? {
  spaced = text.replace("-", " ").replace("/", " ").replace(".", " ").replace(",", " ")
  [first, second, third] = spaced.words().list() else return none
  if month_named(first) is some(month) { return date_of(third, month, second) }
  month = month_named(second) else try number(second)
  if first.size == 4 { return date_of(first, month, third) }
  if order == :day_first or month_named(second) is not none { return date_of(third, month, first) }
  date_of(third, try number(first), second)
}

fn date_of(year_text: Str, month: Int, day_text: Str) -> time.Date? {
  year = match year_text.size {
    2 => 2000 + try number(year_text)
    4 => try number(year_text)
    else => return none
  }

  time.Date.of(year, month, try number(day_text))
}

fn month_named(word: Str) -> Int? {
  if word.size < 3 { return none }
  1 + try time.month_names.find_where(name => name.lower_ascii().starts_with(word))
}

// Returns the milliseconds since midnight in UTC, which an offset can take outside the day, and
// that offset.
fn parse_clock(text: Str) -> (Int, Offset?)? {
  (local, offset) = try split_offset(text)
  (digits, half_day) = split_half_day(local.trim())
  (whole, fraction) = digits.cut('.')
  (hour_text, minute, second) = match whole.split(':').list() {
    [h, m] if fraction is none => (h, try number(m), 0)
    [h, m, s] => (h, try number(m), try number(s))
    else => return none
  }

  var hour = try number(hour_text)
  if half_day is some(start) {
    if not 1 <= hour <= 12 { return none }
    hour = start + hour % 12
  }

  millis = if fraction is some(decimals) { try milliseconds(decimals) } else { 0 }
  written = (try time.TimeOfDay.of(hour, minute, second)).ms_since_midnight() + millis
  (written - (offset else 0), offset)
}

// Takes off "am" or "pm", and gives the hour at which that half of the day starts.
fn split_half_day(text: Str) -> (Str, Int?) {
  if text.strip_suffix("am") is some(rest) { return (rest.trim(), 0) }
  if text.strip_suffix("pm") is some(rest) { return (rest.trim(), 12) }
  (text, none)
}

// Takes off the zone, if there is one, and gives its offset.
fn split_offset(text: Str) -> (Str, Offset?)? {
  for name in ["z", "utc", "gmt"] {
    if text.strip_suffix(name) is some(rest) { return (rest, 0) }
  }

  if text.cut('+') is (rest, some(offset)) { return (rest, try parse_offset(offset)) }
  if text.cut('-') is (rest, some(offset)) { return (rest, -(try parse_offset(offset))) }
  (text, none)
}

fn parse_offset(text: Str) -> Int? {
  digits = text.replace(":", "")
  value = try number(digits)
  (hours, minutes) = if digits.size <= 2 { (value, 0) } else { (value / 100, value % 100) }
  (try time.TimeOfDay.of(hours, minutes, 0)).ms_since_midnight()
}

fn milliseconds(decimals: Str) -> Int? {
  if not decimals.bytes.all(byte => byte.is_digit()) { return none }
  number("{decimals}000".first_bytes(3))
}

// No part of a time has more than four digits.
fn number(digits: Str) -> Int? {
  if digits.size > 4 { return none }
  digits.parse_digits(10)
}
