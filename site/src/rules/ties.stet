// Puts a case's events in order. Where several have the same time, the log doesn't say which came
// first, so the case gets the benefit of the doubt, whatever order its rows were in.
import ../log/timestamps { Time }
import ./process { Process }
import ./tie_search

pub data Event { at: Time, column: Int }

// Every event is on the route, and none is both later in time and earlier on the route.
pub spec fn could_follow(events: [Event], process: Process) -> Bool {
  (every event in events { process.route.has(event.column) }) and every a in events {
    every b in events {
      if a.at < b.at {
        (process.route.find(a.column) else 0) <= (process.route.find(b.column) else 0)
      }
    }
  }
}

// `log_end` is when a case that's still open stops being counted.
pub fn in_order(events: [Event], process: Process, log_end: Time) -> List<Event> {
  claim is_permutation(result, events)
  claim every i in 0..result.size {
    every j in i..result.size { result[i].at <= result[j].at }
  }

  claim if could_follow(events, process) { follows(result, process) }

  plain = events.sorted_by(event => (event.at, process.rank(event.column)))
  if follows(plain, process) { return plain }

  // The search only supplies a sort key, so it can't lose an event or move one in time.
  places = tie_search.places(plain, process, log_end)
  plain.sorted_by(event => (event.at, places.get(event) else 0))
}

pub fn follows(events: [Event], process: Process) -> Bool {
  for i, event in events {
    if not process.route.has(event.column) { return false }
    if i > 0 and process.rank(event.column) < process.rank(events[i - 1].column) { return false }
  }

  true
}

// The times at which the case was logged in more than one column.
pub fn tied_times(events: [Event]) -> Set<Time> {
  claim every a in events {
    result.has(a.at) == any b in events { b.at == a.at and b.column != a.column }
  }

  var first_columns = Map<Time, Int>(), tied = Set<Time>()
  for i, event in events {
    invariant every at, column in first_columns { events[..i].has(Event { at, column }) }
    invariant every seen in events[..i] {
      first_columns.has(seen.at)
        and (tied.has(seen.at) or first_columns.get(seen.at) == seen.column)
    }

    invariant every at in tied {
      first_columns.has(at)
        and any other in events { other.at == at and other.column != first_columns.get(at) }
    }

    if first_columns.get_or_insert(event.at, event.column) != event.column { tied.add(event.at) }
  }

  tied
}
