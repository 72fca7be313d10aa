// How times and shares are written.
import time
import ../log/timestamps { Time, day }
import ../rules/journey { Outcome }
import ../rules/totals { Totals }

// A little time is never rounded down to none.
pub fn day_number(length: Int) -> Text {
  if 0 < length < day / 20 { return "<0.1" }
  (F64(length) / F64(day)).to_fixed(1).without_trailing_zeros().with_commas()
}

pub fn days(length: Int) -> Text {
  number = day_number(length)
  if number == "1" { "1 day" } else { "{number} days" }
}

// Nothing is rounded, so that a case's stays can be seen to add up.
pub fn exactly(length: Int) -> Text {
  var parts = List<Text>(), left = length
  for (unit, size) in [("d", day), ("h", 3_600_000), ("min", 60_000), ("s", 1000), ("ms", 1)] {
    if left >= size { parts.push("{left / size} {unit}") }
    left %= size
  }

  if parts.is_empty() { "0 min" } else { parts.join(" ") }
}

pub table outcome(of: Outcome) -> Str {
  :open            => "Open"
  :probably_closed => "Probably closed"
  :closed          => "Closed"
}

// Only none is 0%, and only all is 100%. What's within 1% of either isn't rounded.
pub fn percent(part: Int, whole: Int) -> Text {
  if part == 0 { return "0%" }
  if part == whole { return "100%" }
  hundredth = whole.ceil_div(100)
  if part < hundredth { return "<1%" }
  if whole - part < hundredth { return ">99%" }
  "{(F64(part) * 100.0 / F64(whole)).round().to_int_clamped(1, 99)}%"
}

// The share of the closed cases that kept to the route, if any are closed.
pub fn kept(sums: Totals) -> Text? {
  if sums.closed() == 0 { none } else { percent(sums.on_route, sums.closed()) }
}

pub fn date(at: Time) -> Text {
  found = time.date(moment(at))
  "{found.day} {time.month_names[found.month - 1].first_bytes(3)} {found.year}"
}

pub fn date_and_time(at: Time) -> Text {
  clock = time.time_of_day(moment(at))
  "{date(at)}, {clock.hour.zero_pad(2)}:{clock.minute.zero_pad(2)}"
}

fn moment(at: Time) -> Moment {
  Moment.checked_from_ms(at) else panic("every Time is a Moment")
}

expect [0, 1, day, day * 3 / 2, day * 1200].map(days)
  == ["0 days", "<0.1 days", "1 day", "1.5 days", "1,200 days"]

expect [0, 1, 9, 10, 666, 990, 991, 999, 1000].map(part => percent(part, 1000))
  == ["0%", "<1%", "<1%", "1%", "67%", "99%", ">99%", ">99%", "100%"]

expect date_and_time(day + 3_900_000) == "2 Jan 1970, 01:05"
