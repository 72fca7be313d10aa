// Guesses the intended route, until the supervisor draws it.
import ../log/log { Case }
import ../log/timestamps { Time }
import ./ties { Event }

// When a case was logged in a column, as nearly as the row says.
data Sighting { date: Int, clock: Time? }
data Span { first: Sighting, last: Sighting }

// The order in which most cases first reach their columns. A path that ends in a closing column is
// preferred to any that doesn't. `numbers` has the column of each status.
pub fn commonest(cases: [Case], numbers: [Int], closing: [Int]) -> List<Int> {
  leads = leads_in(cases, numbers)
  var counts = Map<List<Int>, Int>()
  for case in cases {
    if case.entries.is_empty() { continue }
    counts.increment(path_of(arrivals_of(case, numbers), leads, closing))
  }

  counts.keys()
      .max_by(route => (closing.has(route[route.size - 1]), counts[route], -route.size, route[..]))
    else []
}

// The case's first event in each column, in order of time.
fn arrivals_of(case: Case, numbers: [Int]) -> List<Event> {
  var arrivals = List<Event>()
  for entry in case.rough_entries() {
    column = numbers[entry.status]
    if not arrivals.any(it => it.column == column) { arrivals.push(Event { at: entry.at, column }) }
  }

  arrivals.sorted_by(event => (event.at, event.column))
}

// Each pair of columns whose times put the first ahead more often than the second.
fn leads_in(cases: [Case], numbers: [Int]) -> Set<(Int, Int)> {
  var counts = Map<(Int, Int), Int>()
  for case in cases {
    spans = spans_of(case, numbers)
    for a, early in spans {
      for b, late in spans {
        if early.leads(late) { counts.increment((a, b)) }
      }
    }
  }

  Set.of(counts.keys().filter(((a, b)) => counts[(a, b)] > (counts.get((b, a)) else 0)))
}

fn spans_of(case: Case, numbers: [Int]) -> Map<Int, Span> {
  var spans = Map<Int, Span>()
  for entry in case.entries.sorted_by(it => (it.at, it.has_clock)) {
    seen = Sighting {
      date: case.date_of(entry.at),
      clock: if entry.has_clock { entry.at } else { none },
    }

    edit span = spans.get_or_insert(numbers[entry.status], Span { first: seen, last: seen })

    // A clock says more than that day's date alone.
    if span.first.clock is none and span.first.date == seen.date { span.first = seen }
    span.last = seen
  }

  spans
}

fn Sighting.is_before(self, other: Sighting) -> Bool {
  if @clock is some(early) and other.clock is some(late) {
    early < late
  } else {
    @date < other.date
  }
}

// If the log can't say which column the case reached first, the one that it was in later goes
// second.
fn Span.leads(self, other: Span) -> Bool {
  @first.is_before(other.first)
    or (not other.first.is_before(@first) and @last.is_before(other.last))
}

// Tied columns go in the order that the cases show, or else in the board's, with the closing ones
// last.
fn path_of(arrivals: [Event], leads: Set<(Int, Int)>, closing: [Int]) -> List<Int> {
  var path = List<Int>()
  for tie in arrivals.chunks_by(event => (event.at, closing.has(event.column))) {
    var left = tie.map(event => event.column)
    while not left.is_empty() {
      // If the leads go round in a circle, any column will do.
      next = left.find_where(column => not left.any(other => leads.has((other, column)))) else 0
      path.push(left.remove(next))
    }
  }

  path
}
