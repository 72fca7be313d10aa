// The arrows between columns: which there are, what each means, and where it's drawn.
import ./journey { Journey }
import ./process { Process }

pub table Kind | label: Str {
  route        | "On the route"
  detour       | "Detour"
  shortcut     | "Shortcut"
  exit         | "Closed off the route"
}

// `times` has the time of each move, in order, and `uncertain_times` those that touch a tie.
pub data Flow {
  from: Int,
  to: Int,
  kind: Kind,
  times: List<Int> = [],
  uncertain_times: List<Int> = [],
}

pub fn Flow.moves_by(self, now: Int) -> Int { @times.partition_point(time => time <= now) }

pub fn Flow.uncertain_by(self, now: Int) -> Int {
  @uncertain_times.partition_point(time => time <= now)
}

// The busiest comes first.
pub fn of(journeys: [Journey], process: Process) -> List<Flow> {
  var found = Map<(Int, Int), Flow>()
  for journey in journeys {
    for i in 1..journey.visits.size {
      (left, entered) = (journey.visits[i - 1], journey.visits[i])
      (from, to) = (left.column, entered.column)
      edit flow =
        found.get_or_insert((from, to), Flow { from, to, kind: kind_of(from, to, process) })
      flow.times.push(entered.from)
      if left.is_uncertain or entered.is_uncertain { flow.uncertain_times.push(entered.from) }
    }
  }

  var flows = found.values()
  for edit flow in flows {
    flow.times.sort()
    flow.uncertain_times.sort()
  }

  flows.sorted_by(flow => (-flow.times.size, flow.from, flow.to))
}

fn kind_of(from: Int, to: Int, process: Process) -> Kind {
  match (process.route.find(from), process.route.find(to)) {
    (some(left), some(entered)) if entered == left + 1 => :route
    (some(left), some(entered)) if entered > left => :shortcut
    (_, none) if process.closes(to) => :exit
    else => :detour
  }
}

// `left` and `right` are measured in columns from the board's edge. Level 0 is nearest the columns.
pub data Arrow { flow: Flow, left: F64, right: F64, level: Int }

// Lays out flows that are on the same side of the board, so that no two run along the same line.
pub fn arrows(flows: [Flow]) -> List<Arrow> {
  var placed = List<Arrow>()
  for flow in flows.sorted_by(flow => (flow.to - flow.from).abs()) {
    (start, end) = (foot(flow.from, flow.to, flows), foot(flow.to, flow.from, flows))
    (left, right) = (min(start, end), max(start, end))
    var level = 0
    while placed.any(other => other.level == level and other.left < right and left < other.right) {
      level += 1
    }

    placed.push(Arrow { flow, left, right, level })
  }

  placed
}

// Where the arrow between two columns meets the first. The feet are spread along the column's edge,
// with the longest arrows in the middle, so that they pass over the shorter ones.
fn foot(column: Int, other: Int, flows: [Flow]) -> F64 {
  others = flows
    .filter(flow => flow.from == column or flow.to == column)
    .map(flow => flow.from + flow.to - column)
    .sorted_by(it => (it > column, -it))
  place = others.find(other) else panic("the arrow is among the flows")
  F64(column) + F64(place + 1) / F64(others.size + 1)
}
