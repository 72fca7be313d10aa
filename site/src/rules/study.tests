import ../log/example_logs { Letter, daily_log, mixed_cases, plain_layout }
import ../log/sheet
import ./examples { names }

test "merged statuses are one column, and separating them undoes that" {
  var setup = Setup {}
  setup.merge("provider", "carrier")
  study = of(daily_log(mixed_cases), setup)
  expect names(study, study.journeys[4].path()) == "Intake>Carrier>Decision"
  setup.separate("provider")
  expect setup == Setup {}
}

test "no merging changes how long an open case has taken" (merges: List<(Letter, Letter)>) {
  var setup = Setup {}
  for (from, into) in merges {
    setup.merge(setup.column_of("s{from}"), setup.column_of("s{into}"))
  }

  study = of(daily_log(["s0>s1>s2>s3", "s3>s0"]), setup)
  expect study.journeys.map(journey => journey.duration())
    == [3 * timestamps.day, 3 * timestamps.day]
  expect study.columns.sum(column => column.statuses.size) == 4
}

const spaces = [
  " ",
  "\t",
  "\u{a0}",
  "\u{2003}",
  "\u{2007}",
  "\u{200b}",
  "\u{202f}",
  "\u{3000}",
  "\u{feff}",
]

const spaced_names = ["Needs info", "With the carrier ", "Decision made", " Not yet resolved"]
type Space = Int where 0 <= it < spaces.size

test "whichever kinds of space its cells have, a log is studied as if they were plain" (
  first: (Letter, Letter, Space),
  rest: List<(Letter, Letter, Space)>,
) {
  var plain = List<sheet.Row>(), odd = List<sheet.Row>()
  for i, (case, status, space) in [first] + rest {
    cells: List<Text> = ["TC {case}", spaced_names[status], "{i % 28 + 1} Mar 2026"]
    plain.push(sheet.Row { line: i + 1, cells })
    odd.push(sheet.Row { line: i + 1, cells: cells.map(cell => cell.replace(" ", spaces[space])) })
  }

  expect of(log.read(odd, plain_layout), Setup {}) == of(log.read(plain, plain_layout), Setup {})
}
