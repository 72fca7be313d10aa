import ../log/example_logs { TimedRow, written_in }
import ../log/timestamps { Stamp, day }
import ./examples { carrier, decision, intake, needs_info, official, withdrawn }
import ./journey { Journey }
import ./setup { Setup }
import ./study

const hour = day / 24

// Each row is an hour since the log began, a column, and whether the row shows its time of day.
fn traced(rows: [(Int, Int, Bool)]) -> Journey {
  entries = rows.map(((hours, status, has_clock)) => {
    at = if has_clock { hours * hour } else { hours / 24 * day }
    Entry { at, has_clock, status, line: 1, written: Stamp { at, has_clock, offset: none } }
  })

  case = Case { id: "case", entries, offset: 0, has_skipped_rows: false }
  journey.trace("case", events_of(case, [0, 1, 2, 3, 4], official), false, official, 9 * day)
}

type Hour = Int where 0 <= it < 48
type Stop = Int where intake <= it <= decision

test "leaving the clock off any of its rows gives no detour to a case that took none" (
  first: (Hour, Stop, Bool),
  rest: List<(Hour, Stop, Bool)>,
) {
  ending = each(decision, withdrawn)
  drawn = [first] + rest
  hours = drawn.map(row => Int(row.0)).sorted()
  stops = drawn.map(row => if row.1 == decision { ending } else { Int(row.1) }).sorted()
  case = traced(List.filled_by(drawn.size, i => (hours[i], stops[i], drawn[i].2)).reversed())
  expect case.path() == stops.chunks_by(stop => stop).map(run => run[0])
  expect case.outcome == if stops.has(ending) { :closed } else { :open }
}

test "a row off the route with only a date may have come after that day's decision" {
  case = traced([(9, intake, true), (12, needs_info, false), (15, decision, true)])
  expect case.outcome == :probably_closed and case.duration() == 6 * hour
}

type Open = Int where it == intake or it == carrier or it == needs_info

test "a decided case isn't surely closed if a date alone may have reopened it on its last day" (
  reopening: Open,
  later: List<(Hour, Stop)>,
) {
  rows: List<(Int, Int, Bool)> = [(0, intake, true), (9, decision, true), (24, reopening, false)]
  last_day = later.map(((hours, stop)) => (24 + Int(hours) % 24, Int(stop), true))

  // The exception is a case whose clocks show that it was reopened, and then decided again.
  end = last_day.map(row => row.0).max() else 0
  was_reopened = last_day.any(row => row.1 != decision and row.0 < end)
  expect was_reopened or traced(rows + last_day).outcome != :closed
}

type OffsetHours = Int where -23 <= it <= 23

test "a case goes the same way in whichever offset its clocks are, by a drawn or a guessed route" (
  first: TimedRow,
  rest: List<TimedRow>,
  offset: OffsetHours,
) {
  setup = each(Setup {}, Setup { route: ["s0", "s1", "s2"] })
  zone = "{if offset < 0 { "-" } else { "+" }}{offset.abs()}:{each("00", "45")}"
  studies = ["", zone].map(it => study.of(written_in(it, [first] + rest), setup))
  stays = studies.map(
    found => found.journeys[0].visits.map(
      it => (found.name(it.column), it.time(), it.step, it.is_uncertain)
    )
  )
  expect stays[1] == stays[0]
}
