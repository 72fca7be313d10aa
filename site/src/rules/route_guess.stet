// Guesses the intended route, until the supervisor draws it.
import ../log/log { Case, Log }
import ./ties { Event }

// The order in which most cases first reach their columns. A path that ends in a closing column is
// preferred to any that doesn't. `numbers` has the column of each status.
pub fn commonest(log: Log, numbers: [Int], closing: [Int]) -> List<Int> {
  cases = log.cases.map(case => arrivals_of(case, numbers))
  leads = leads_in(cases)
  var counts = Map<List<Int>, Int>()
  for arrivals in cases { counts.increment(path_of(arrivals, leads, closing)) }

  counts.keys()
      .max_by(route => (closing.has(route[route.size - 1]), counts[route], -route.size, route[..]))
    else []
}

// The case's first event in each column, in order of time.
fn arrivals_of(case: Case, numbers: [Int]) -> List<Event> {
  var arrivals = List<Event>()
  for entry in case.rough_entries() {
    column = numbers[entry.status]
    if not arrivals.any(it => it.column == column) { arrivals.push(Event { at: entry.at, column }) }
  }

  arrivals.sorted_by(event => (event.at, event.column))
}

// Each pair of columns whose times put the first ahead more often than the second.
fn leads_in(cases: [List<Event>]) -> Set<(Int, Int)> {
  var counts = Map<(Int, Int), Int>()
  for arrivals in cases {
    for i, late in arrivals {
      for early in arrivals[..i] {
        if early.at < late.at { counts.increment((early.column, late.column)) }
      }
    }
  }

  Set.of(counts.keys().filter(((a, b)) => counts[(a, b)] > (counts.get((b, a)) else 0)))
}

// Tied columns go in the order that other cases show, or else in the board's, with the closing ones
// last.
fn path_of(arrivals: [Event], leads: Set<(Int, Int)>, closing: [Int]) -> List<Int> {
  var path = List<Int>()
  for tie in arrivals.chunks_by(event => (event.at, closing.has(event.column))) {
    var left = tie.map(event => event.column)
    while not left.is_empty() {
      // If the leads go round in a circle, any column will do.
      next = left.find_where(column => not left.any(other => leads.has((other, column)))) else 0
      path.push(left.remove(next))
    }
  }

  path
}
