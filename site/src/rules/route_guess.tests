import ../log/example_logs { Hour, Letter, TimedRow, daily_log, dated_log, mixed_cases, written_in }
import ./examples { names }
import ./setup { Setup }
import ./study

test "the route is guessed from the closed cases, until one is drawn" {
  guessed = study.of(daily_log(mixed_cases), Setup {})
  expect guessed.is_route_guessed
    and names(guessed, guessed.process.route) == "Intake>Carrier>Decision"
  drawn = study.of(daily_log(mixed_cases), Setup { route: ["intake", "decision"] })
  expect not drawn.is_route_guessed and names(drawn, drawn.process.route) == "Intake>Decision"
  expect study.of(daily_log(mixed_cases), Setup { route: ["intake", "hearing"] }).is_route_guessed
}

test "other cases' ties don't make a detour of the only order that the log shows" {
  tied: List<(Text, Int)> = [("Intake", 1), ("Carrier", 1), ("Decision", 3)]
  plain: List<(Text, Int)> = [("Intake", 1), ("Carrier", 2), ("Decision", 9)]
  found =
    study.of(dated_log([tied, tied, plain, [("Phone", 1), ("Triage", 2), ("Intake", 3)]]), Setup {})
  expect names(found, found.process.route) == "Intake>Carrier>Decision"
  expect found.journeys[2].detour_time() == 0
}

// For each of four stops, a case skips it, or gets there the same day or the next.
type Pace = skipped | tied | later
type Story = (Pace, Pace, Pace, Pace)

test "if every case goes the same way, the guessed route goes against none of their times" (
  stories: List<Story>,
) {
  var cases = List<List<(Text, Int)>>()
  for (a, b, c, d) in stories {
    var case: List<(Text, Int)> = [("start", 1)], date = 1
    for stop, pace in [a, b, c, d] {
      if pace == :later { date += 1 }
      if pace != :skipped { case.insert(0, ("s{stop}", date)) }
    }

    cases.push(case)
  }

  if cases.is_empty() { return }
  found = study.of(dated_log(cases), Setup {})
  route = found.process.route.map(stop => found.name(stop))
  for case in cases {
    dates = route.filter_map(stop => case.first_where(row => row.0 == stop)?.1)
    expect dates == dates.sorted()
  }
}

test "a date alone doesn't turn the guessed route against that day's clocks" {
  newest_first: List<TimedRow> = [(30, 3, true), (12, 2, true), (9, 1, true), (8, 0, false)]
  visits = study.of(written_in("", newest_first), Setup {}).journeys[0].visits
  expect visits.map(visit => visit.step) == List.filled(4, :onward(0))
}

test "of two columns that a case reached together, the one that it's in later is guessed second" {
  found = study.of(dated_log([[("Carrier", 1), ("Intake", 1), ("Carrier", 2)]]), Setup {})
  expect names(found, found.process.route) == "Intake>Carrier"
}

test "whichever rows have only a date, a case that never goes back keeps to its guessed route" (
  first: (Hour, Letter, Bool, u8),
  rest: List<(Hour, Letter, Bool, u8)>,
) {
  drawn = [first] + rest
  (hours, stops) = (drawn.map(row => row.0).sorted(), drawn.map(row => row.1).sorted())
  shuffled = List.filled_by(drawn.size, i => i).sorted_by(i => drawn[i].3)
  found =
    study.of(written_in("+11:00", shuffled.map(i => (hours[i], stops[i], drawn[i].2))), Setup {})
  expect found.journeys[0].visits.all(visit => visit.step == :onward(0))
}
