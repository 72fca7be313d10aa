import ./example_logs { log_of, plain_layout }

test "rows are gathered by case, and spellings of a status are one status" {
  log = log_of("A,With carrier,2026-03-05\nB,Intake,2026-03-01\nA, WITH  Carrier,2026-03-03\n")
  expect log.statuses.map(status => status.name) == ["With carrier", "Intake"]
  expect log.cases.map(case => case.id) == ["A", "B"]
  expect log.cases[0].entries.map(entry => (entry.status, entry.line)) == [(0, 1), (0, 3)]
  expect log.end - log.start == 4 * day
}

test "a row that can't be used is listed, and marks its case" {
  log = log_of(
    "A,Intake,2026-03-01\nA,Reopened,soon\n,Intake,2026-03-01\nB,,2026-03-01\nC,x,1/3/26"
  )
  expect log.skipped.map(row => row.line) == [2, 3, 4]
  expect log.skipped.map(row => row.fault) == [:bad_time("soon"), :no_case, :no_status]
  expect log.cases.map(case => case.has_skipped_rows) == [true, false]
}

test "for the guesses, a date alone ties with the case's other rows that day, and with no others" {
  log = log_of(
    "A,Intake,2026-03-01 09:00\nA,Carrier,2026-03-01\nA,Decision,2026-03-02 12:00\nB,Intake,2026-03-01 06:00"
  )
  expect log.cases[0].rough_entries().map(entry => entry.at - log.start) == [0, 0, day * 3 / 2]
  expect log.cases[1].rough_entries()[0].at - log.start == day / 4
}

test "a log needs an event, and no more statuses than a board can show" {
  expect log_of("A,Intake,soon") fails Unusable.no_events
  lines = List.filled_by(max_statuses + 1, n => "A,status {n},2026-03-01")
  expect log_of(lines[1..].join("\n")).statuses.size == max_statuses
  expect log_of(lines.join("\n")) fails Unusable.too_many_statuses(81)
}

test "a mistyped year is pointed out" {
  expect log_of("A,x,2026-03-01\nA,y,2062-03-02\nB,x,2026-03-04").outlying_entry()?.line == 2
  expect log_of("A,x,2026-03-01\nA,y,2026-06-02").outlying_entry() is none
}

test "a year that's mistyped into the past is the one that's pointed out" {
  log = log_of("A,x,2026-03-01\nA,Closed,2026-03-02\nA,Reopened,2025-03-04")
  expect log.outlying_entry()?.line == 3
}

type Small = Int where 0 <= it <= 3

test "every row becomes an entry or is listed as skipped" (rows: List<(Small, Small, Small)>) {
  // A day of 0 is no date.
  lines = rows.map(((case, status, date)) => "C{case},S{status},2026-03-0{date}")
  log = log_of((lines + ["Z,S0,2026-03-01"]).join("\n"))
  used = log.cases.flat_map(case => case.entries.map(entry => entry.line))
  expect (used + log.skipped.map(row => row.line)).sorted()
    == List.filled_by(rows.size + 1, i => i + 1)
}

type Year = Int where 1000 <= it <= 9999

test "whichever row has whichever wrong year, its line is the one that's pointed out" (
  wrong: Small,
  year: Year,
) {
  lines = List.filled_by(4, i => "A,x,{if i == wrong { year } else { 2026 }}-03-0{i + 1}")
  expect log_of(lines.join("\n")).outlying_entry()?.line
    == if year == 2026 { none } else { some(wrong + 1) }
}

// Each line has the spellings of one number.
const spellings = [
  ["TC-1", "tc-1", "Tc-1", "tC-1"],
  ["é2", "É2", "é2", "É2"],
  ["e2", "E2", "E2", "e2"],
  ["3", "3", "3", "3"],
]

test "a case has the rows with its number under the first spelling, in any capitals if she says so" (
  drawn: List<(Small, Small, Bool)>,
  ignores_capitals: Bool,
) {
  rows: List<(Small, Small, Bool)> = drawn + [(3, 0, true)]
  var text = "", numbers = Map<Text, Text>(), lines = Map<Text, List<Int>>(), marked = Set<Text>()
  for i, (number, spelling, is_good) in rows {
    written = spellings[number][spelling]
    case = Text(if ignores_capitals { spellings[number][0] } else { written })
    text.add("{written},Intake,{if is_good { "2026-03-01" } else { "soon" }}\n")
    _ = numbers.get_or_insert(case, written)
    if is_good { lines.get_or_insert(case, []).push(i + 1) } else { marked.add(case) }
  }

  cases = read(sheet.split(text), Layout { ..plain_layout, ignores_capitals }).cases
  expect cases.map(it => (it.id, it.entries.map(entry => entry.line), it.has_skipped_rows))
    == lines.map((case, own) => (numbers[case], own, marked.has(case)))
}

// When the date alone in this case begins, in hours after that date's midnight in UTC.
fn start_beside(times: [Str]) -> Int {
  rows = "A,x,2026-03-10\nB,x,2026-03-10\n" + times.map(at => "A,y,2026-03-{at}\n").join("")
  cases = log_of(rows).cases
  (cases[0].entries[0].at - cases[1].entries[0].at) / (day / 24)
}

test "a date alone is in the offset of its own case's earliest row that has one" {
  expect start_beside([]) == 0 and start_beside(["01 09:00"]) == 0
  expect start_beside(["20 09:00-05:00", "05 09:00+11:00", "01 09:00"]) == -11
  expect start_beside(["20 09:00+11:00", "05 09:00-05:00"]) == 5
  expect start_beside(["20 09:00+11:00", "05 09:00Z"]) == 0
  expect start_beside(["05 10:00+02:00", "05 09:00+01:00"])
    == start_beside(["05 09:00+01:00", "05 10:00+02:00"])
}

test "the first and the last date there is are still read, beside any offset" {
  (date, zone) = (each("0000-01-01", "9999-12-31"), each("+23:59", "-23:59"))
  log = log_of("A,x,{date}\nA,y,2026-03-01 09:00{zone}\nB,x,{date}")
  expect log.cases[0].date_of(log.cases[0].entries[0].at)
    == log.cases[1].date_of(log.cases[1].entries[0].at)
}

test "a case's rows that count are as if they had been read without the others" {
  rows = "A,Intake,2026-03-02\nA,Sent,2026-03-02 09:00+11:00\n"
  log = log_of("{rows}A,Note,2026-03-01 09:00Z")
  (whole, statuses) = (log.cases[0], log.statuses)
  note = IgnoredRow { at: log.start, line: 3, status_name: "Note" }
  expect whole.offset == 0
  expect whole.counted(statuses, [0, 1, none])
    == Case { ..log_of(rows).cases[0], first_ignored: note }
  expect whole.counted(statuses, [0, 1, 2]) == whole
  expect whole.counted(statuses, [none, 0, none]).entries.map(it => (it.status, it.line))
    == [(0, 2)]
  expect whole.counted(statuses, [none, none, none]).entries.is_empty()
}
