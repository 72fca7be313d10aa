// Everything that the page knows about a log, once the supervisor's setup is applied to it.
// Here `whole` is the log as it was read, and `counted` is that without the ignored rows.
import ../log/log { Case, Entry, Log, is_at, is_by }
import ../log/timestamps { Offset, Time }
import ./columns { Column }
import ./ignoring { Counted }
import ./journey { Journey }
import ./process { Process }
import ./route_guess
import ./setup { Setup }
import ./ties { Event }
import ./timing

part proofs/study

// A column's number is its position in `columns`, and the journeys are in the order of the cases.
pub data Study {
  columns: List<Column>,
  process: Process,
  is_route_guessed: Bool,
  journeys: List<Journey>,
  start: Time,
  end: Time,
}

// The events are the case's own rows, each at its time, in the column that its status is merged
// into.
spec fn are_events_of(
  events: [Event],
  case: Case,
  counted: Counted,
  setup: Setup,
  found: [Column],
) -> Bool {
  events.size == case.entries.size and every i, entry in case.entries {
    timing.is_timed_right(events[i].at, entry, case)
      and counted.statuses.get(entry.status) is some(status)
      and found.get(events[i].column)?.key == setup.column_of(status.key)
  }
}

spec fn is_traced(
  shown: Journey,
  case: Case,
  events: [Event],
  process: Process,
  end: Time,
) -> Bool {
  if events.is_empty() {
    return shown.has_only_ignored_rows()
      and shown.id == case.id
      and case.first_ignored?.at == shown.started
      and shown.ended == end
  }

  journey.trace(case.id, events, case.has_skipped_rows, process, end) returns _
    and journey.is_begun_by(
      shown,
      journey.trace(case.id, events, case.has_skipped_rows, process, end),
      case.first_ignored?.at,
    )
}

pub fn of(whole: Log, setup: Setup) -> Study {
  // All that `measure` claims holds of the rows that count, and no case is lost with the others.
  spec counted = ignoring.counted(whole, setup)
  claim result == measure(counted, setup)
  claim result.journeys.map(journey => journey.id) == whole.cases.map(case => case.id)
  claim every column in result.columns { not setup.ignored.has(column.key) }
  claim every i, case in whole.cases {
    has_no_ignored_row(result.journeys[i], case, whole, setup, result.columns)
  } by {
    events = result.events_of(counted.cases[i], counted)
    only_counted_rows_show(result, i, events, counted, whole, setup)
  }

  // Whatever is ignored, a case begins at its first row.
  claim every i, case in whole.cases {
    begins_at_first_row(result.journeys[i], case, counted.cases[i].offset)
  } by {
    events = result.events_of(counted.cases[i], counted)
    no_first_row_is_lost(result, i, events, counted, whole, setup)
  }

  // It's in no column just when none of its rows counts, and then it lasts until the log ends.
  claim every i, case in whole.cases {
    shown = result.journeys[i]
    shown.has_only_ignored_rows()
        == (every entry in case.entries { not ignoring.counts(entry, whole, setup) })
      and (not shown.has_only_ignored_rows() or shown.ended == result.end)
  }

  measure(ignoring.counted(whole, setup), setup)
}

// Ignoring a column and counting it again leaves every figure as it was.
pub proof fn counting_again_restores(whole: Log, setup: Setup, column: Text) {
  require not setup.ignored.has(column)

  claim if ignored_and_counted_again(setup, column) returns after {
    identical(after, setup) and if of(whole, setup) returns before { of(whole, after) == before }
  }
}

fn ignored_and_counted_again(setup: Setup, column: Text) -> Setup {
  var after = setup
  after.ignore(column)
  after.count_again(column)
  after
}

// No row is from before the case began, and it began with one of them. A date alone can be in the
// offset that the case was read with, or in that of its rows that count.
spec fn begins_at_first_row(shown: Journey, case: Case, offset: Offset) -> Bool {
  at = shown.started
  (every entry in case.entries { is_by(at, entry, case.offset) or is_by(at, entry, offset) })
    and any entry in case.entries { is_at(at, entry, case.offset) or is_at(at, entry, offset) }
}

// The case is only ever in a column that a row that counts put it in, and its order is uncertain
// only if two such rows may be tied.
spec fn has_no_ignored_row(
  shown: Journey,
  case: Case,
  whole: Log,
  setup: Setup,
  found: [Column],
) -> Bool {
  (every visit in shown.visits {
    any entry in case.entries {
      ignoring.counts(entry, whole, setup)
        and ignoring.column_key(entry, whole.statuses, setup) == found.get(visit.column)?.key
    }
  })
    and (not shown.is_uncertain() or any a in case.entries {
      any b in case.entries { may_be_tied(a, b, whole, setup) }
    })
}

spec fn may_be_tied(a: Entry, b: Entry, whole: Log, setup: Setup) -> Bool {
  ignoring.counts(a, whole, setup)
    and ignoring.counts(b, whole, setup)
    and ignoring.column_key(a, whole.statuses, setup)
      != ignoring.column_key(b, whole.statuses, setup)
    and (a.at == b.at or not a.has_clock or not b.has_clock)
}

fn measure(counted: Counted, setup: Setup) -> Study {
  // Every case of the log has its journey.
  claim result.journeys.map(journey => journey.id) == counted.cases.map(case => case.id)

  // It's traced from that case's own rows and mark, against the one process, up to the log's end.
  // An ignored row can only begin it sooner.
  claim every i, case in counted.cases {
    events = timing.events_of(case, column_numbers(counted, result.columns), result.process)
    are_events_of(events, case, counted, setup, result.columns)
      and is_traced(result.journeys[i], case, events, result.process, counted.end)
  }

  // It has no detour if some hours for its dates alone, and some order of its ties, only go
  // forward.
  claim every i, case in counted.cases {
    every possible: List<Event> {
      if timing.is_possible(possible, case, column_numbers(counted, result.columns))
          and ties.could_go_forward(possible, result.process) {
        every visit in result.journeys[i].visits { not visit.step.is_detour() }
      }
    }
  }

  claim result.start == counted.start and result.end == counted.end

  // The columns, the closing ones and the route are as the supervisor decided.
  claim every column in result.columns { columns.is_as_decided(column, counted, setup) }
  claim every column in result.columns {
    any status in counted.statuses { setup.column_of(status.key) == column.key }
  }

  claim every j in 0..result.columns.size {
    every i in 0..j { result.columns[i].key != result.columns[j].key }
  }

  claim every number: Int {
    result.process.closes(number) == (result.columns.get(number)?.closes == true)
  }

  claim every journey in result.journeys {
    (journey.outcome != :open)
      == (journey.visits.last() is some(last) and result.process.closes(last.column))
  }

  claim result.is_route_guessed == not can_draw(setup.route, result.columns)
  claim result.is_route_guessed or is_drawn(result.process.route, setup.route, result.columns)

  found = columns.infer(counted, setup)
  numbers = column_numbers(counted, found)
  closing = List.filled_by(found.size, number => number).filter(number => found[number].closes)
  drawn = drawn_route(setup, found)
  process = Process {
    route: drawn else route_guess.commonest(counted.cases, numbers, closing),
    closing,
  }

  journeys = counted.cases.map(case => {
    ignored = case.first_ignored?.at
    if case.entries.is_empty() {
      return journey.in_no_column(case.id, ignored else panic("a case has some row"), counted.end)
    }

    events = timing.events_of(case, numbers, process)
    journey.trace(case.id, events, case.has_skipped_rows, process, counted.end).begun_by(ignored)
  })

  Study {
    columns: found,
    process,
    is_route_guessed: drawn is none,
    journeys,
    start: counted.start,
    end: counted.end,
  }
}

pub fn Study.name(self, column: Int) -> Text { @columns[column].name }

// The event that each of a case's entries was taken to be. `counted` has the rows that were
// studied.
pub fn Study.events_of(self, case: Case, counted: Counted) -> List<Event> {
  timing.events_of(case, column_numbers(counted, @columns), @process)
}

fn column_numbers(counted: Counted, found: [Column]) -> List<Int> {
  claim result.size == counted.statuses.size
  claim every i, number in result {
    0 <= number < found.size and found[number].statuses.has(counted.statuses[i])
  }

  counted.statuses.map(
    status => found.find_where(column => column.statuses.has(status))
      else panic("every status has a column")
  )
}

spec fn can_draw(keys: [Text], found: [Column]) -> Bool {
  keys.size > 0 and every key in keys {
    any column in found { column.key == key }
  }
}

spec fn is_drawn(route: [Int], keys: [Text], found: [Column]) -> Bool {
  route.size == keys.size and every i, stop in route { found.get(stop)?.key == keys[i] }
}

// A route that was drawn for another log is used only if this board has all its stops.
fn drawn_route(setup: Setup, found: [Column]) -> List<Int>? {
  claim (result is not none) == can_draw(setup.route, found)
  claim if result is some(stops) { is_drawn(stops, setup.route, found) }

  if setup.route.is_empty() { return none }
  var route = List<Int>()
  for key in setup.route {
    route.push(try found.find_where(column => column.key == key))
  }

  route
}
