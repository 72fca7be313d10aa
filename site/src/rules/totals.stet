// The figures for a whole log, or for any selection of its cases.
import ./journey { Journey }
import ./process { Process }

pub data Totals {
  cases: Int,
  open: Int,
  // The cases that aren't open, and whose path is exactly the route.
  on_route: Int,
  uncertain: Int,
  time: Int,
  detour_time: Int,
  // An open case's duration isn't known yet, so this leaves those out.
  median_to_close: Int?,
}

pub fn Totals.closed(self) -> Int { @cases - @open }

pub fn of(journeys: [Journey], process: Process) -> Totals {
  closed = journeys.filter(journey => journey.outcome != :open)
  Totals {
    cases: journeys.size,
    open: journeys.size - closed.size,
    on_route: closed.count(journey => journey.path() == process.route),
    uncertain: journeys.count(journey => journey.is_uncertain()),
    time: journeys.sum(journey => journey.duration()),
    detour_time: journeys.sum(journey => journey.detour_time()),
    median_to_close: median(closed.map(journey => journey.duration())),
  }
}

pub fn quick_count(journeys: [Journey], limit: Int) -> Int {
  claim result == journeys.count(it => it.outcome == :closed and it.ended - it.started <= limit)

  // However generous the limit is, the open cases are left over.
  claim result + journeys.count(it => it.outcome == :open) <= journeys.size

  journeys.count(journey => journey.is_quick(limit))
}

// A column that no case visited has no entry.
pub fn time_by_column(journeys: [Journey]) -> Map<Int, Int> {
  // The columns' totals add up to the cases' durations.
  claim result.values().sum() == journeys.sum(journey => journey.ended - journey.started)

  var times = Map<Int, Int>()
  for done, journey in journeys {
    invariant times.values().sum() == journeys[..done].sum(it => it.ended - it.started)

    spec before = times.values().sum()
    for i, visit in journey.visits {
      invariant times.values().sum() == before + journey.visits[..i].sum(it => it.time())

      times.get_or_insert(visit.column, 0) += visit.time()
    }
  }

  times
}

fn median(values: [Int]) -> Int? {
  sorted = values.sorted()
  upper = try sorted.get(sorted.size / 2)
  (sorted[(sorted.size - 1) / 2] + upper) / 2
}
