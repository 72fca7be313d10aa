// Logs that are written by hand, each for one point of the guess.
import ./sheet { split }

fn guessed(text: Str) -> Layout { layout_of(split(text)) else panic("there are three cells") }

test "a header names the fields, in any order" {
  layout = guessed("When,Officer,Complaint status,Case no\n2026-03-01,Ana,Intake,A\n")
  expect layout == Layout { case: 3, status: 2, time: 0, has_header: true }
}

test "without a header, the cells with digits are the case numbers" {
  layout = guessed("Intake,C-1,2026-03-01\nCarrier,C-1,2026-03-02\n")
  expect layout == Layout { case: 1, status: 0, time: 2, has_header: false }
}

test "the event's time is preferred to the date on which the case was filed" {
  text = "Case,Changed,Filed,Status\n1,2026-03-01,2026-03-01,a\n1,2026-03-02,2026-03-01,b\n"
  expect guessed(text).time == 1
}

test "a time of day in its own cell is joined to the date" {
  text = "Case,Status,Date,Time\n1,Intake,2026-03-01,09:30\n"
  expect guessed(text).time_text(split(text)[1]) == "2026-03-01 09:30"
}

test "a day past the twelfth settles the order of day and month" {
  text = "1,a,03/04/2026\n1,b,03/25/2026\n"
  expect guessed(text).date_order == :month_first
  expect date_order.evidence(split(text), guessed(text)) == :likely
}

test "dates that read both ways are taken to be close together, and are called unclear" {
  text = "1,a,03/04/2026\n1,b,03/09/2026\n"
  expect guessed(text).date_order == :month_first
  expect date_order.evidence(split(text), guessed(text)) == :unclear
}

test "two cells aren't enough" {
  expect layout_of(split(each("", "hello", "1,2026-03-01\n"))) is none
}

test "a first row with a mistyped time is no header, if its case has other rows" {
  status = each("Reopened", "Decided")
  layout = guessed("7,{status},3 Mrach 2026\n8,Intake,2026-03-01\n7,Closed,2026-03-02\n")
  expect layout == Layout { case: 0, status: 1, time: 2, has_header: false }
}

test "a header is still one if it's repeated, as when two exports are pasted together" {
  text = "Status,Case,Time\nIntake,A,2026-03-01\nStatus,Case,Time\nIntake,B,2026-03-02\n"
  expect guessed(text) == Layout { case: 1, status: 0, time: 2, has_header: true }
}

test "a header is still one if its first cell is blank, like others below it" {
  expect guessed(",Case,Status,Time\n,A,Intake,2026-03-01\n").has_header
}

test "an event gets its own time of day, wherever the fields are and however dates are padded" (
  places: (u8, u8, u8, u8),
) {
  padding = each("", " 00:00:00", "T00:00:00.000Z", " 12:00 AM")
  (case, status, filed, changed) = places
  lines = [1, 2].map(n => {
    fields: List<(u8, Text)> = [
      (case, "7"),
      (status, "Intake"),
      (filed, "2026-02-01{padding},08:00"),
      (changed, "2026-03-0{n}{padding},1{n}:30"),
    ]
    fields.sorted().map(field => field.1).join(",")
  })

  text = lines.join("\n")
  expect timestamps.parse(guessed(text).time_text(split(text)[1]), :day_first)
    == timestamps.parse("2026-03-02 12:30", :day_first)
}

test "a header that's pasted twice doesn't make a row's ID repeat" {
  text = "ID,Case key,Status,Time\n1,K,a,2026-03-01\nID,Case key,Status,Time\n2,K,b,2026-03-02\n"
  expect guessed(text).case == 1
}

test "a header with no word at all doesn't name the case" {
  text = "{each("", "#")},Case key,Status,Time\n1,K,a,2026-03-01\n1,L,a,2026-03-02\n"
  expect guessed(text).case == 1
}

test "one change in a case whose rows are far apart makes a field the status or the time" {
  var text = "Case,State,Step,Filed,Changed\nK,TX,a,2026-01-01,2026-03-01\n"
  for case in 0..1000 { text.add("{case},TX,a,2026-01-{case % 28 + 1},2026-03-01\n") }
  expect guessed(text) == Layout { case: 0, status: 1, time: 3, has_header: true }
  expect guessed("{text}k,TX,b,2026-01-01,2026-03-02")
    == Layout { case: 0, status: 2, time: 4, has_header: true }
}

test "a time is found though it's blank in the first 200 rows, if it's there in most" {
  (blanks, time) = each((249, 3), (250, 2))
  rows = List.filled_by(500, i => {
    "{i / 2},a,2026-01-01,{if i < blanks { "" } else { "2026-03-0{i % 2 + 1}" }}"
  })

  expect guessed("Case,Status,Filed,Changed\n{rows.join("\n")}").time == time
}

test "an old status is taken only if it alone changes" {
  (rows, status) = each(("1,a,c,2026-03-01\n1,b,c,2026-03-02", 1), ("1,a,c,2026-03-01", 2))
  expect guessed("Case,Old status,New status,Time\n{rows}").status == status
}
