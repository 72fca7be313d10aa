import ../log/example_logs { Hour, Letter, TimedRow, daily_log, log_of, mixed_cases, written_in }
import ../log/timestamps { day }
import ./examples { names }
import ./journey { Journey }
import ./study { Study }

const noted = """
  A,Note,2026-03-01
  A,Intake,2026-03-02
  B,Comment,2026-03-03
  A,Sent,2026-03-04
  A,Note,2026-03-09
  """

fn without_notes() -> Setup {
  var setup = Setup {}
  setup.merge("comment", "note")
  setup.ignore("note")
  setup
}

test "every status of an ignored column goes, but no case does, and the log ends when it did" {
  found = counted(log_of(noted), without_notes())
  expect found.statuses.map(status => status.name) == ["Intake", "Sent"]
  expect found.cases.map(case => case.entries.map(it => (it.status, it.line)))
    == [[(0, 2), (1, 4)], []]
  expect found.end - found.start == 8 * day
}

test "a date alone stays within the log when an ignored row had set its offset" {
  (note, date) =
    each(("2026-03-01 20:00+11:00", "2026-03-02"), ("2026-03-02 09:00-08:00", "2026-03-01"))
  found = counted(log_of("A,Note,{note}\nA,Intake,{date}"), without_notes())
  at = found.cases[0].entries[0].at
  expect at % day == 0 and (at == found.start or at == found.end)
}

test "an ignored column is listed with all its rows, if the log has any of its statuses" {
  var setup = without_notes()
  for key in ["hearing", "intake", "note"] { setup.ignore(key) }
  listed =
    each((noted, "Note 3, Intake 1"), ("B,Comment,2026-03-03", "note 1"), ("B,Sent,2026-03-03", ""))
  expect ignored_columns(log_of(listed.0), setup).map(it => "{it.name} {it.rows}").join(", ")
    == listed.1
}

test "counting a column again leaves the other decisions as they were" {
  var setup = without_notes()
  setup.ignore("intake")
  setup.count_again("intake")
  expect setup == without_notes() and setup.ignores("comment") and not setup.ignores("intake")
}

test "an ignored column leaves the board, and the route and the closing columns are guessed again" {
  whole = daily_log(["Intake>Note>Decision>Note", "Intake>Note>Decision>Note"])
  expect study.of(whole, Setup {}).process.closing.is_empty()
  found = study.of(whole, Setup { ignored: ["note"] })
  expect found.columns.size == 2 and names(found, found.process.route) == "Intake>Decision"
  expect names(found, found.process.closing) == "Decision"
}

test "an ignored row can begin a case, and an open one ages on, but a closed one doesn't" {
  found = study.of(daily_log(["Note>Intake>Decision>Note>Note", "Intake>Note"]), Setup {
    ignored: ["note"],
  })

  expect found.journeys.map(it => (it.outcome, it.duration() / day)) == [(:closed, 2), (:open, 4)]
}

test "a case whose rows are all ignored is open until the log ends, and in no column" {
  (other, days) = each(("Intake>Note>Note", 2), ("Note", 1))
  found = study.of(daily_log(["Note>Note", other]), Setup { ignored: ["note"] })
  first = found.journeys[0]
  expect found.journeys.size == 2 and first.id == "C0" and first.outcome == :open
  expect first.visits.is_empty() and first.duration() == days * day
}

test "a kept route with an ignored stop gives way to the guess" {
  setup = Setup { route: ["intake", "info", "decision"], ignored: ["info"] }
  found = study.of(daily_log(mixed_cases), setup)
  expect found.is_route_guessed and names(found, found.process.route) == "Intake>Carrier>Decision"
}

const row_names = ["Intake", "Sent", "Decision", "Info", "Note", "Comment"]
const zones = ["", "Z", "+11:00", "-08:00"]
type RowName = Int where 0 <= it < row_names.size
type Zone = Int where 0 <= it < zones.size

// A row with no zone at all has only a date. The hours are few, so that many rows tie.
data DrawnRow { case: Bool, name: RowName, hours: Hour, zone: Zone? }

fn drawn_log(rows: [DrawnRow]) -> Log {
  lines = rows.map(row => {
    clock = if row.zone is some(zone) { " {row.hours % 24 / 11 * 11}:00{zones[zone]}" } else { "" }
    "{row.case},{row_names[row.name]},2026-03-0{row.hours / 24 + 2}{clock}\n"
  })

  // These give both logs the same cases in the same order, and the same start and end.
  frame =
    "true,Intake,2026-03-03\nfalse,Sent,2026-03-03\nZ,Intake,2026-02-01\nZ,Decision,2026-04-01"
  log_of("{frame}\n{lines.join("")}")
}

// All that's known of a case, but for when it began. Each stay begins as the one before it ends.
fn after_its_start(case: Journey) -> Text {
  stays = case.visits.map(it => "{it.column} {it.to} {it.is_uncertain}")
  "{case.id} {case.outcome.name} {case.ended} {stays.join(", ")}"
}

test "whatever their times and zones, ignored rows change nothing but when a case begins" (
  rows: List<DrawnRow>,
) {
  var setup = each(Setup {}, Setup { route: ["intake", "sent", "decision"] })
  setup.merge("comment", "note")
  never_logged = study.of(drawn_log(rows.filter(row => row.name < 4)), setup)
  setup.ignore("note")
  found = study.of(drawn_log(rows), setup)
  expect Study { ..found, journeys: never_logged.journeys } == never_logged
  expect found.journeys.map(after_its_start) == never_logged.journeys.map(after_its_start)
  for i, case in found.journeys {
    expect case.visits.map(it => it.step) == never_logged.journeys[i].visits.map(it => it.step)
    expect case.started <= never_logged.journeys[i].started
  }
}

test "an ignored date alone begins a case as it would if it counted, in the case's offset" {
  (rows, hours) = each(
    ("Note,2026-03-01|Intake,2026-03-01 09:00|Decision,2026-03-02 09:00", 24),
    ("Note,2026-03-01|Note,2026-03-01 10:00|Decision,2026-03-02 09:00", 23),
    ("Note,2026-03-01|Decision,2026-03-02 09:00+11:00", 33),
    ("Note,2026-03-01|Note,2026-03-02 10:00+11:00|Decision,2026-03-03", 48),
    ("Note,2026-03-01|Note,2026-03-02 10:00+11:00", 34),
  )
  whole = log_of("A," + rows.replace("|", "\nA,"))
  setup = each(Setup {}, Setup { ignored: ["note"] })
  expect study.of(whole, setup).journeys[0].duration() == hours * 3_600_000
}

test "in any one zone, ignoring some columns leaves a case's beginning where it was" (
  first: TimedRow,
  rest: List<TimedRow>,
  ignored: List<Letter>,
) {
  // The last row is never ignored, so the case keeps its offset.
  rows = [first] + rest + [(71, 3, true)]
  whole = written_in(each("", "+11:00", "-08:00"), rows)
  keys = ignored.filter(status => status < 3).map(status => "s{status}")
  (before, after) =
    (study.of(whole, Setup {}).journeys[0], study.of(whole, Setup { ignored: keys }).journeys[0])
  expect after.duration() == before.duration() + (before.started - after.started)
  expect after.visits[0].from == after.started

  // An ignored row no longer gives a date alone its time, so that may go back to its day's start.
  if after.started != before.started {
    day_begins =
      timestamps.start_of_day(whole.cases[0].date_of(before.started), whole.cases[0].offset)
    expect after.started == day_begins
    expect whole.cases[0].entries.any(
      entry => entry.at == day_begins and not keys.has(whole.statuses[entry.status].key)
    )
  }
}
