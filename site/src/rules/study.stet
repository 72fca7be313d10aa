// Everything that the page knows about a log, once the supervisor's setup is applied to it.
import ../log/log { Case, Log }
import ../log/timestamps { Time }
import ./columns { Column }
import ./journey { Journey }
import ./process { Process }
import ./setup { Setup }
import ./ties { Event }

// A column's number is its position in `columns`, and the journeys are in the order of the cases.
pub data Study {
  columns: List<Column>,
  process: Process,
  is_route_guessed: Bool,
  journeys: List<Journey>,
  start: Time,
  end: Time,
}

pub fn of(log: Log, setup: Setup) -> Study {
  // Every case of the log has its journey.
  claim result.journeys.map(journey => journey.id) == log.cases.map(case => case.id)

  found = columns.infer(log, setup)
  numbers = log.statuses.map(
    status => found.find_where(column => column.statuses.has(status))
      else panic("every status has a column")
  )
  closing = List.filled_by(found.size, number => number).filter(number => found[number].closes)
  drawn = drawn_route(setup, found)
  process = Process { route: drawn else commonest_route(log, numbers, closing), closing }
  journeys = log.cases.map(
    case => journey.trace(
      case.id,
      events_of(case, numbers),
      case.has_skipped_rows,
      process,
      log.end,
    )
  )
  Study {
    columns: found,
    process,
    is_route_guessed: drawn is none,
    journeys,
    start: log.start,
    end: log.end,
  }
}

pub fn Study.name(self, column: Int) -> Text { @columns[column].name }

// `numbers` has the column of each status.
fn events_of(case: Case, numbers: [Int]) -> List<Event> {
  case.entries.map(entry => Event { at: entry.at, column: numbers[entry.status] })
}

// A route that was drawn for another log is used only if this one has all its stops.
fn drawn_route(setup: Setup, found: [Column]) -> List<Int>? {
  if setup.route.is_empty() { return none }
  var route = List<Int>()
  for key in setup.route {
    route.push(try found.find_where(column => column.key == key))
  }

  route
}

// The order in which most cases first reach their columns. A path that ends in a closing column is
// preferred to any that doesn't.
fn commonest_route(log: Log, numbers: [Int], closing: [Int]) -> List<Int> {
  var counts = Map<List<Int>, Int>()
  for case in log.cases {
    events = events_of(case, numbers).sorted_by(event => (event.at, event.column))
    counts.increment(Map.of(events, event => (event.column, true)).keys())
  }

  counts.keys()
      .max_by(route => (closing.has(route[route.size - 1]), counts[route], -route.size, route[..]))
    else []
}
