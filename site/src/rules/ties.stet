// Puts a case's events in order. Where several have the same time, the log doesn't say which came
// first, so the case gets the benefit of the doubt, whatever order its rows were in.
import ../log/timestamps { Time }
import ./process { Process }
import ./tie_search

pub data Event { at: Time, column: Int }

// Every event is on the route, and none is both later in time and earlier on the route.
pub spec fn could_follow(events: [Event], process: Process) -> Bool {
  (every event in events { process.route.has(event.column) }) and every a in events {
    every b in events {
      if a.at < b.at {
        (process.route.find(a.column) else 0) <= (process.route.find(b.column) else 0)
      }
    }
  }
}

// The same, except that the case may end in `exit`, a closing column that isn't on the route.
pub spec fn could_exit(events: [Event], exit: Int, process: Process) -> Bool {
  process.closes(exit)
    and not process.route.has(exit)
    and (every event in events { event.column == exit or process.route.has(event.column) })
    and every a in events {
      every b in events {
        if a.at < b.at and b.column != exit {
          (process.route.find(a.column) else process.route.size)
            <= (process.route.find(b.column) else 0)
        }
      }
    }
}

pub spec fn could_go_forward(events: [Event], process: Process) -> Bool {
  could_follow(events, process) or any exit in process.closing { could_exit(events, exit, process) }
}

pub spec fn is_in_time_order(events: [Event]) -> Bool {
  every i in 0..events.size {
    every j in i..events.size { events[i].at <= events[j].at }
  }
}

// `log_end` is when a case that's still open stops being counted.
pub fn in_order(events: [Event], process: Process, log_end: Time) -> List<Event> {
  claim is_permutation(result, events)
  claim is_in_time_order(result)
  claim could_follow(events, process) == follows(result, process)
  claim every exit in process.closing {
    if could_exit(events, exit, process) { never_falls_back(result, process) }
  }

  // Unless it could follow the route, if one of the latest events closes the case, the very last
  // one does.
  claim could_follow(events, process) or every event in events {
    if event.at == result[result.size - 1].at and process.closes(event.column) {
      process.closes(result[result.size - 1].column)
    }
  }

  plain = events.sorted_by(event => (event.at, process.rank(event.column)))
  prove every exit in process.closing {
    if could_exit(events, exit, process) { never_falls_back(plain, process) }
  }

  if follows(plain, process) or exits(plain, process) { return plain }

  // The search only supplies a sort key, so it can't lose an event, move one in time, or put an
  // open status after the latest closing one.
  places = tie_search.places(plain, process, log_end)
  end = plain[plain.size - 1].at
  ending = plain
    .filter(event => event.at == end and process.closes(event.column))
    .max_by(event => places.get(event) else 0)
  ordered = plain.sorted_by(event => (event.at, event == ending, places.get(event) else 0))
  prove ordered[ordered.size - 1].at == end
  prove ending is none or ordered[ordered.size - 1] == ending
  ordered
}

spec fn only_go_forward(events: [Event], process: Process) -> Bool {
  every i in 0..events.size {
    process.route.has(events[i].column) and every j in i..events.size {
      process.rank(events[i].column) <= process.rank(events[j].column)
    }
  }
}

pub fn follows(events: [Event], process: Process) -> Bool {
  claim result == only_go_forward(events, process)

  for i, event in events {
    if not process.route.has(event.column) { return false }
    if i > 0 and process.rank(event.column) < process.rank(events[i - 1].column) { return false }
  }

  true
}

pub spec fn never_falls_back(events: [Event], process: Process) -> Bool {
  every i in 0..events.size {
    every j in i..events.size {
      process.rank(events[i].column) <= process.rank(events[j].column)
    }
  }
}

// Whether the events follow the route until they come to a closing column off it, and stay there.
fn exits(events: [Event], process: Process) -> Bool {
  claim if result { process.closes(events[events.size - 1].column) }
  claim every ending in process.closing {
    if could_exit(events, ending, process) and never_falls_back(events, process) {
      result or follows(events, process)
    }
  }

  exit = events.last()?.column else return false
  start = events.find_where(event => event.column == exit) else return false
  process.closes(exit)
    and not process.route.has(exit)
    and follows(events[..start], process)
    and events[start..].all(event => event.column == exit)
}

// The times at which the case was logged in more than one column.
pub fn tied_times(events: [Event]) -> Set<Time> {
  claim every a in events {
    result.has(a.at) == any b in events { b.at == a.at and b.column != a.column }
  }

  var first_columns = Map<Time, Int>(), tied = Set<Time>()
  for i, event in events {
    invariant every at, column in first_columns { events[..i].has(Event { at, column }) }
    invariant every seen in events[..i] {
      first_columns.has(seen.at)
        and (tied.has(seen.at) or first_columns.get(seen.at) == seen.column)
    }

    invariant every at in tied {
      first_columns.has(at)
        and any other in events { other.at == at and other.column != first_columns.get(at) }
    }

    if first_columns.get_or_insert(event.at, event.column) != event.column { tied.add(event.at) }
  }

  tied
}
