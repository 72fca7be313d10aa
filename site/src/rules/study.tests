import unicode
import ../log/example_logs {
  Hour, Letter, TimedRow, daily_log, dated_log, log_of, mixed_cases, plain_layout, written_in,
}
import ../log/sheet

fn Study.names(self, numbers: [Int]) -> Text { numbers.map(number => @name(number)).join(">") }

test "columns come in the order that cases reach them, and closing ones last" {
  study = of(daily_log(mixed_cases), Setup {})
  expect study.names([0, 1, 2, 3, 4, 5]) == "Intake>Carrier>Provider>Info>Withdrawn>Decision"
  expect study.names(study.process.closing) == "Withdrawn>Decision"
}

test "the route is guessed from the closed cases, until one is drawn" {
  guessed = of(daily_log(mixed_cases), Setup {})
  expect guessed.is_route_guessed
    and guessed.names(guessed.process.route) == "Intake>Carrier>Decision"
  drawn = of(daily_log(mixed_cases), Setup { route: ["intake", "decision"] })
  expect not drawn.is_route_guessed and drawn.names(drawn.process.route) == "Intake>Decision"
  expect of(daily_log(mixed_cases), Setup { route: ["intake", "hearing"] }).is_route_guessed
}

test "columns that always tie keep the order of the rows, until a route is drawn" {
  tied = log_of("1,Intake,2026-03-01\n1,Carrier,2026-03-01\n1,Info,2026-03-02")
  expect of(tied, Setup {}).names([0, 1, 2]) == "Intake>Carrier>Info"
  expect of(tied, Setup { route: ["carrier", "intake"] }).names([0, 1, 2]) == "Carrier>Intake>Info"
}

test "a column where open cases pile up isn't taken to close them" {
  status =
    each("With carrier", "Awaiting decision", "Not resolved", "Unresolved", "READY_FOR_DECISION")
  expect of(daily_log(["Intake>{status}"]), Setup {}).journeys[0].outcome == :open
}

test "a word that turns a name around does so whatever mark or space is beside it" (mark: Char) {
  if unicode.is_letter(mark) or unicode.is_digit(mark) { return }
  word = each("pending", "Not", "AWAITING", "reopened")
  name = each("Decision {mark}{word}{mark}", "{word}{mark}final decision")
  rows = [sheet.Row { line: 1, cells: ["1", name, "2026-03-01"] }]
  found = log.read(rows, plain_layout)
  expect of(found, Setup {}).journeys[0].outcome == :open
}

test "a column that sounds final doesn't close, if cases mostly go on from it" {
  study = of(daily_log(["Decision>Closed", "Decision>Closed", "Decision"]), Setup {})
  expect study.names(study.process.closing) == "Closed"
}

const reasons = ["no", "not", "for", "to", "pending", "review", "partially", "upheld", "response"]
type Reason = Int where 0 <= it < reasons.size

test "a name that begins with Closed closes, whatever follows, if most cases stop there" (
  following: List<Reason>,
  goes_on: Bool,
) {
  first = each("Closed", "CLOSED", "[closed]")
  gap = each(" ", " - ", "_", ": ", "—", "\u{a0}")
  name = first + following.map(word => gap + reasons[word]).join("")
  study = of(daily_log(["Intake>{name}", if goes_on { "{name}>Intake" } else { name }]), Setup {})
  expect study.journeys[0].outcome == if goes_on { :open } else { :closed }
}

test "Closed has to be the whole first word for that" {
  status = each("Not closed", "To be closed", "Case closed - no response", "Closedown pending")
  expect of(daily_log(["Intake>{status}"]), Setup {}).journeys[0].outcome == :open
}

test "the supervisor's word on closing overrules the guess" {
  var setup = Setup {}
  setup.closes["cerrado"] = true
  setup.closes["decision"] = false
  study = of(daily_log(["Intake>Cerrado", "Intake>Decision"]), setup)
  expect study.journeys.map(journey => journey.outcome) == [:closed, :open]
}

test "merged statuses are one column, and separating them undoes that" {
  var setup = Setup {}
  setup.merge("provider", "carrier")
  study = of(daily_log(mixed_cases), setup)
  expect study.names(study.journeys[4].path()) == "Intake>Carrier>Decision"
  setup.separate("provider")
  expect setup == Setup {}
}

test "a merge carries earlier merges and the route along" {
  var setup = Setup { route: ["a", "b", "d"] }
  setup.merge("x", "b")
  setup.merge("b", "c")
  expect setup.column_of("x") == "c" and setup.route == ["a", "c", "d"]
  setup.merge("a", "d")
  expect setup.route == ["c", "d"]
}

test "no merging changes how long an open case has taken" (merges: List<(Letter, Letter)>) {
  var setup = Setup {}
  for (from, into) in merges {
    setup.merge(setup.column_of("s{from}"), setup.column_of("s{into}"))
  }

  study = of(daily_log(["s0>s1>s2>s3", "s3>s0"]), setup)
  expect study.journeys.map(journey => journey.duration())
    == [3 * timestamps.day, 3 * timestamps.day]
  expect study.columns.sum(column => column.statuses.size) == 4
}

test "other cases' ties don't make a detour of the only order that the log shows" {
  tied: List<(Text, Int)> = [("Intake", 1), ("Carrier", 1), ("Decision", 3)]
  plain: List<(Text, Int)> = [("Intake", 1), ("Carrier", 2), ("Decision", 9)]
  study = of(dated_log([tied, tied, plain, [("Phone", 1), ("Triage", 2), ("Intake", 3)]]), Setup {})
  expect study.names(study.process.route) == "Intake>Carrier>Decision"
  expect study.journeys[2].detour_time() == 0
}

// For each of four stops, a case skips it, or gets there the same day or the next.
type Pace = skipped | tied | later
type Story = (Pace, Pace, Pace, Pace)

test "if every case goes the same way, the guessed route goes against none of their times" (
  stories: List<Story>,
) {
  var cases = List<List<(Text, Int)>>()
  for (a, b, c, d) in stories {
    var case: List<(Text, Int)> = [("start", 1)], date = 1
    for stop, pace in [a, b, c, d] {
      if pace == :later { date += 1 }
      if pace != :skipped { case.insert(0, ("s{stop}", date)) }
    }

    cases.push(case)
  }

  if cases.is_empty() { return }
  study = of(dated_log(cases), Setup {})
  route = study.process.route.map(stop => study.name(stop))
  for case in cases {
    dates = route.filter_map(stop => case.first_where(row => row.0 == stop)?.1)
    expect dates == dates.sorted()
  }
}

const spaces = [
  " ",
  "\t",
  "\u{a0}",
  "\u{2003}",
  "\u{2007}",
  "\u{200b}",
  "\u{202f}",
  "\u{3000}",
  "\u{feff}",
]

const spaced_names = ["Needs info", "With the carrier ", "Decision made", " Not yet resolved"]
type Space = Int where 0 <= it < spaces.size

test "whichever kinds of space its cells have, a log is studied as if they were plain" (
  first: (Letter, Letter, Space),
  rest: List<(Letter, Letter, Space)>,
) {
  var plain = List<sheet.Row>(), odd = List<sheet.Row>()
  for i, (case, status, space) in [first] + rest {
    cells: List<Text> = ["TC {case}", spaced_names[status], "{i % 28 + 1} Mar 2026"]
    plain.push(sheet.Row { line: i + 1, cells })
    odd.push(sheet.Row { line: i + 1, cells: cells.map(cell => cell.replace(" ", spaces[space])) })
  }

  expect of(log.read(odd, plain_layout), Setup {}) == of(log.read(plain, plain_layout), Setup {})
}

type OffsetHours = Int where -23 <= it <= 23

test "a case goes the same way in whichever offset its clocks are, by a drawn or a guessed route" (
  first: TimedRow,
  rest: List<TimedRow>,
  offset: OffsetHours,
) {
  setup = each(Setup {}, Setup { route: ["s0", "s1", "s2"] })
  zone = "{if offset < 0 { "-" } else { "+" }}{offset.abs()}:{each("00", "45")}"
  studies = ["", zone].map(it => of(written_in(it, [first] + rest), setup))
  stays = studies.map(
    study => study.journeys[0].visits.map(
      it => (study.name(it.column), it.time(), it.step, it.is_uncertain)
    )
  )
  expect stays[1] == stays[0]
}

test "a date alone doesn't turn the guessed route against that day's clocks" {
  newest_first: List<TimedRow> = [(30, 3, true), (12, 2, true), (9, 1, true), (8, 0, false)]
  visits = of(written_in("", newest_first), Setup {}).journeys[0].visits
  expect visits.map(visit => visit.step) == List.filled(4, :onward(0))
}

test "of two columns that a case reached together, the one that it's in later is guessed second" {
  study = of(dated_log([[("Carrier", 1), ("Intake", 1), ("Carrier", 2)]]), Setup {})
  expect study.names(study.process.route) == "Intake>Carrier"
}

test "whichever rows have only a date, a case that never goes back keeps to its guessed route" (
  first: (Hour, Letter, Bool, u8),
  rest: List<(Hour, Letter, Bool, u8)>,
) {
  drawn = [first] + rest
  (hours, stops) = (drawn.map(row => row.0).sorted(), drawn.map(row => row.1).sorted())
  shuffled = List.filled_by(drawn.size, i => i).sorted_by(i => drawn[i].3)
  study = of(written_in("+11:00", shuffled.map(i => (hours[i], stops[i], drawn[i].2))), Setup {})
  expect study.journeys[0].visits.all(visit => visit.step == :onward(0))
}

test "an ignored column leaves the board, and the route and the closing columns are guessed again" {
  noted = daily_log(["Intake>Note>Decision>Note", "Intake>Note>Decision>Note"])
  expect of(noted, Setup {}).process.closing.is_empty()
  study = of(noted, Setup { ignored: ["note"] })
  expect study.columns.size == 2 and study.names(study.process.route) == "Intake>Decision"
  expect study.names(study.process.closing) == "Decision"
}

test "an ignored row can begin a case, and an open one ages on, but a closed one doesn't" {
  study =
    of(daily_log(["Note>Intake>Decision>Note>Note", "Intake>Note"]), Setup { ignored: ["note"] })
  expect study.journeys.map(it => (it.outcome, it.duration() / timestamps.day))
    == [(:closed, 2), (:open, 4)]
}

test "a case whose rows are all ignored is open until the log ends, and in no column" {
  (other, days) = each(("Intake>Note>Note", 2), ("Note", 1))
  study = of(daily_log(["Note>Note", other]), Setup { ignored: ["note"] })
  found = study.journeys[0]
  expect study.journeys.size == 2 and found.id == "C0" and found.outcome == :open
  expect found.visits.is_empty() and found.duration() == days * timestamps.day
}

test "a kept route with an ignored stop gives way to the guess" {
  setup = Setup { route: ["intake", "info", "decision"], ignored: ["info"] }
  study = of(daily_log(mixed_cases), setup)
  expect study.is_route_guessed and study.names(study.process.route) == "Intake>Carrier>Decision"
}

const row_names = ["Intake", "Sent", "Decision", "Info", "Note", "Comment"]
const zones = ["", "Z", "+11:00", "-08:00"]
type RowName = Int where 0 <= it < row_names.size
type Zone = Int where 0 <= it < zones.size

// A row with no zone at all has only a date. The hours are few, so that many rows tie.
data DrawnRow { case: Bool, name: RowName, hours: Hour, zone: Zone? }

fn drawn_log(rows: [DrawnRow]) -> Log {
  lines = rows.map(row => {
    clock = if row.zone is some(zone) { " {row.hours % 24 / 11 * 11}:00{zones[zone]}" } else { "" }
    "{row.case},{row_names[row.name]},2026-03-0{row.hours / 24 + 2}{clock}\n"
  })

  // These give both logs the same cases in the same order, and the same start and end.
  frame =
    "true,Intake,2026-03-03\nfalse,Sent,2026-03-03\nZ,Intake,2026-02-01\nZ,Decision,2026-04-01"
  log_of("{frame}\n{lines.join("")}")
}

// All that's known of a case, but for when it began. Each stay begins as the one before it ends.
fn after_its_start(case: Journey) -> Text {
  stays = case.visits.map(it => "{it.column} {it.to} {it.is_uncertain}")
  "{case.id} {case.outcome.name} {case.ended} {stays.join(", ")}"
}

test "whatever their times and zones, ignored rows change nothing but when a case begins" (
  rows: List<DrawnRow>,
) {
  var setup = each(Setup {}, Setup { route: ["intake", "sent", "decision"] })
  setup.merge("comment", "note")
  never_logged = of(drawn_log(rows.filter(row => row.name < 4)), setup)
  setup.ignore("note")
  study = of(drawn_log(rows), setup)
  expect Study { ..study, journeys: never_logged.journeys } == never_logged
  expect study.journeys.map(after_its_start) == never_logged.journeys.map(after_its_start)
  for i, case in study.journeys {
    expect case.visits.map(it => it.step) == never_logged.journeys[i].visits.map(it => it.step)
    expect case.started <= never_logged.journeys[i].started
  }
}

test "an ignored date alone begins a case as it would if it counted, in the case's offset" {
  (rows, hours) = each(
    ("Note,2026-03-01|Intake,2026-03-01 09:00|Decision,2026-03-02 09:00", 24),
    ("Note,2026-03-01|Note,2026-03-01 10:00|Decision,2026-03-02 09:00", 23),
    ("Note,2026-03-01|Decision,2026-03-02 09:00+11:00", 33),
    ("Note,2026-03-01|Note,2026-03-02 10:00+11:00|Decision,2026-03-03", 48),
    ("Note,2026-03-01|Note,2026-03-02 10:00+11:00", 34),
  )
  whole = log_of("A," + rows.replace("|", "\nA,"))
  setup = each(Setup {}, Setup { ignored: ["note"] })
  expect of(whole, setup).journeys[0].duration() == hours * 3_600_000
}

test "in any one zone, ignoring some columns leaves a case's beginning where it was" (
  first: TimedRow,
  rest: List<TimedRow>,
  ignored: List<Letter>,
) {
  // The last row is never ignored, so the case keeps its offset.
  rows = [first] + rest + [(71, 3, true)]
  whole = written_in(each("", "+11:00", "-08:00"), rows)
  keys = ignored.filter(status => status < 3).map(status => "s{status}")
  (before, after) =
    (of(whole, Setup {}).journeys[0], of(whole, Setup { ignored: keys }).journeys[0])
  expect after.duration() == before.duration() + (before.started - after.started)
  expect after.visits[0].from == after.started

  // An ignored row no longer gives a date alone its time, so that may go back to its day's start.
  if after.started != before.started {
    day_begins =
      timestamps.start_of_day(whole.cases[0].date_of(before.started), whole.cases[0].offset)
    expect after.started == day_begins
    expect whole.cases[0].entries.any(
      entry => entry.at == day_begins and not keys.has(whole.statuses[entry.status].key)
    )
  }
}
