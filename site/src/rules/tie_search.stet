// Finds the order of tied events that lays the least blame on a case that did leave the route.
//
// The best order at one moment depends on its neighbors, since a column that ends one moment and
// begins the next is a single visit. So this goes through the moments in turn, and keeps the best
// reading for each column in which the case could be left.
import ../log/timestamps { Time }
import ./process { Process }
import ./ties { Event }

// The fields are compared in this order.
data Blame { detour_steps: Int = 0, skipped_stops: Int = 0, detour_time: Int = 0 }
Blame is Ordered

// One way to read the case up to some moment. `order` is that moment's columns, and `previous` is
// the position of the reading that it continues, among those of the moment before.
data Reading {
  order: List<Int> = [],
  previous: Int = 0,
  passed: Int = 0,
  is_on_detour: Bool = false,
  blame: Blame = Blame {},
}

// Gives each event its place among those at the same time. They must be sorted by time.
pub fn places(events: [Event], process: Process, log_end: Time) -> Map<Event, Int> {
  moments = events.chunks_by(event => event.at)
  var layers = List<List<Reading>>(), readings: List<Reading> = [Reading {}]
  for i, moment in moments {
    readings = continuations(readings, columns_of(moment, process), process)
    for edit reading in readings {
      if moments.get(i + 1) is some(next) {
        reading.wait(next[0].at - moment[0].at)
      } else {
        reading.finish(log_end - moment[0].at, process)
      }
    }

    layers.push(readings)
  }

  // To stay open may save a step, but it would blame days that the log doesn't show.
  var chosen =
    readings.find_min_by(reading => (not reading.is_closed(process), reading.blame)) else 0
  var found = Map<Event, Int>()
  for i, moment in reverse moments {
    reading = layers[i][chosen]
    for place, column in reading.order { found[Event { at: moment[0].at, column }] = place }
    chosen = reading.previous
  }

  found
}

// Stops on the route are best taken in their own order, since then none is skipped.
fn columns_of(moment: [Event], process: Process) -> List<Int> {
  var columns = List<Int>()
  for event in moment {
    if not columns.has(event.column) { columns.push(event.column) }
  }

  columns.sorted_by(column => (process.rank(column), column))
}

fn continuations(readings: [Reading], columns: [Int], process: Process) -> List<Reading> {
  var best = Map<(Int, Bool), Reading>()
  for last in columns.reversed() {
    for previous, reading in readings {
      order = arranged(columns, reading.order.last() else start_among(columns, last, process), last)
      next = reading.continued(order, previous, process)
      edit kept = best.get_or_insert((last, next.is_on_detour), next)
      if next.blame < kept.blame { kept = next }
    }
  }

  best.values()
}

// A case is best begun at its earliest stop on the route, apart from one that has to come last.
fn start_among(columns: [Int], last: Int, process: Process) -> Int {
  columns.first_where(column => column != last and process.route.has(column)) else columns[0]
}

// Moves `first` to the front and `last` to the end, if they're there.
fn arranged(columns: [Int], first: Int, last: Int) -> List<Int> {
  columns.sorted_by(column => (column == last, column != first))
}

fn Reading.continued(self, take order: List<Int>, previous: Int, process: Process) -> Reading {
  var next = Reading { ..self, order, previous }
  for i, column in order {
    if i == 0 and @order.last() == column { continue }
    step = process.step_to(column, edit next.passed)
    next.is_on_detour = step.is_detour()
    match step {
      :onward(skipped) => next.blame.skipped_stops += skipped
      else => next.blame.detour_steps += 1
    }
  }

  // To begin off the route is as unlikely as to skip its first stop.
  if @order.is_empty() and not process.route.has(order[0]) { next.blame.skipped_stops += 1 }
  next
}

fn Reading.is_closed(self, process: Process) -> Bool {
  process.closes(@order.last() else return false)
}

fn Reading.wait(edit self, time: Int) {
  if @is_on_detour { @blame.detour_time += time }
}

// An open case waits until the log ends. For a closed one, leaving the route was its exit.
fn Reading.finish(edit self, time_left: Int, process: Process) {
  column = @order.last() else return
  if not process.closes(column) {
    @wait(time_left)
  } else if not process.route.has(column) {
    @blame.detour_steps -= 1
  }
}
