// Short ways to write a log, for the tests of reading and of measuring one.
import ./log { Log }
import ./sheet { Layout }

pub const plain_layout = Layout { case: 0, status: 1, time: 2, has_header: false }

pub fn log_of(text: Str) -> Log { log.read(sheet.split(text), plain_layout) }

// Each case is its statuses, one day apart, as in "Intake>Carrier".
pub fn daily_log(cases: [Str]) -> Log {
  var text = ""
  for number, case in cases {
    for day, status in case.split('>').list() { text.add("C{number},{status},2026-03-{day + 1}\n") }
  }

  log_of(text)
}

// Cases for a daily log. Its commonest path is that of the open cases, and not the route.
pub const mixed_cases = [
  "Intake>Withdrawn", "Intake>Carrier>Info>Carrier>Decision", "Intake>Carrier>Decision",
  "Intake>Carrier>Decision", "Intake>Provider>Decision", "Intake", "Intake", "Intake",
]

// Each case is its statuses, with their dates in March.
pub fn dated_log(cases: [List<(Text, Int)>]) -> Log {
  var text = ""
  for number, case in cases {
    for (status, date) in case { text.add("C{number},{status},2026-03-{date}\n") }
  }

  log_of(text)
}

pub type Hour = Int where 0 <= it < 72
pub type Letter = Int where 0 <= it <= 3

// An hour since 1 March began, a status from s0 to s3, and whether the row shows its time of day.
pub type TimedRow = (Hour, Letter, Bool)

// The log of one case, whose clocks are all in this zone.
pub fn written_in(zone: Str, rows: [TimedRow]) -> Log {
  lines = rows.map(((hours, status, has_clock)) => {
    clock = if has_clock { " {hours % 24}:00{zone}" } else { "" }
    "C,s{status},2026-03-0{hours / 24 + 1}{clock}"
  })

  log_of(lines.join("\n"))
}
