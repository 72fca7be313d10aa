fn read(text: Str, order: DateOrder = :day_first) -> Text {
  stamp = parse(text, order) else return "unreadable"
  time.format_ms(Moment.checked_from_ms(stamp.at) else panic("a Time is a Moment"))
}

test "the usual ways to write a time are all read" {
  text = each(
    "2026-03-09 14:05",
    "2026-03-09T14:05:00Z",
    "2026/3/9 14:05:00 UTC",
    " 09/03/2026 14:05 ",
    "9.3.26 2:05 PM",
    "9/3/2026, 2:05\u{202f}PM",
    "9\u{a0}Mar\u{a0}2026\u{a0}14:05",
    "9 Mar 2026, 14:05",
    "March 9, 2026 2:05pm",
    "09-MAR-26 14:05:00.000",
    "2026-03-09T16:05:00+02:00",
    "2026-03-09 09:05 -0500",
    "2026-03-10 01:05+11",
  )
  expect read(text) == "2026-03-09T14:05:00.000Z"
}

test "the order of day and month matters only where the date leaves it open" {
  expect read("03/04/2026", order: :day_first) == "2026-04-03T00:00:00.000Z"
  expect read("03/04/2026", order: :month_first) == "2026-03-04T00:00:00.000Z"
  expect read("2026-03-04", order: :month_first) == "2026-03-04T00:00:00.000Z"
  expect read("4 Mar 2026", order: :month_first) == "2026-03-04T00:00:00.000Z"
}

test "noon, midnight and fractions of a second" {
  expect read("2026-03-09 12:30 am") == "2026-03-09T00:30:00.000Z"
  expect read("2026-03-09 12:30 pm") == "2026-03-09T12:30:00.000Z"
  expect read("2026-03-09 12:30:01.5") == "2026-03-09T12:30:01.500Z"
  expect read("2026-03-09 12:30:01.123456") == "2026-03-09T12:30:01.123Z"
}

test "a date alone is known to have no clock" {
  expect parse("2026-03-09", :day_first)?.has_clock == false
  expect parse("2026-03-09 00:00", :day_first)?.has_clock == true
}

test "what isn't a time is refused, and not guessed at" {
  text = each(
    "",
    "soon",
    "14:05",
    "2026-02-30",
    "13/13/2026",
    "1/2/202",
    "2026-03-09 25:00",
    "2026-03",
    "2026-03-09 13:00 pm",
    "2026-03-09 14:05 EST",
    "2026-03-09 14:05+99",
    "2026-03-09 14:05:00.000x",
    "9999-12-31 23:59-05",
  )
  expect read(text) == "unreadable"
}

test "any time in RFC 3339 reads back" (at: Time) {
  written = time.format_ms(Moment.checked_from_ms(at) else panic("a Time is a Moment"))
  expect parse(written, :day_first)?.at == at
}

test "no text makes the reader panic" (text: Text, order: DateOrder) {
  _ = parse(text, order)
  _ = parse("2026-03-09 1:{text}", order)
}

type Year = Int where 2000 <= it <= 2099
type Month = Int where 1 <= it <= 12
type MonthDay = Int where 1 <= it <= 28
type Hour = Int where 0 <= it <= 23
type Minute = Int where 0 <= it <= 59

test "a time reads the same however a spreadsheet writes it" (
  year: Year,
  month: Month,
  date: MonthDay,
  hour: Hour,
  minute: Minute,
) {
  name = time.month_names[month - 1]
  (date_text, order) = each(
    ("{date}/{month}/{year}", DateOrder.day_first),
    ("{month}/{date}/{(year % 100).zero_pad(2)}", DateOrder.month_first),
    ("{date} {name.first_bytes(3)} {year}", DateOrder.month_first),
    ("{name} {date}, {year}", DateOrder.day_first),
  )
  half_day = if hour < 12 { "AM" } else { "PM" }
  clock =
    each("{hour}:{minute.zero_pad(2)}", "{(hour + 11) % 12 + 1}:{minute.zero_pad(2)} {half_day}")
  expect read("{date_text} {clock}", order: order)
    == "{year}-{month.zero_pad(2)}-{date.zero_pad(2)}T{hour.zero_pad(2)}:{minute.zero_pad(2)}:00.000Z"
}
