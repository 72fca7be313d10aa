// The figures for a whole log, or for any selection of its cases.
import ./journey { Journey, Visit, time_on_detours }
import ./process { Process }

pub data Totals {
  cases: Int,
  open: Int,
  // The cases that aren't open, and whose path is exactly the route.
  on_route: Int,
  uncertain: Int,
  time: Int,
  detour_time: Int,
  // An open case's duration isn't known yet, so this leaves those out.
  median_to_close: Int?,
}

pub fn Totals.closed(self) -> Int { @cases - @open }

// At most half of the values are on either side of it.
spec fn is_median(middle: Int, values: [Int]) -> Bool {
  values.count(value => value < middle) * 2 <= values.size
    and values.count(value => value > middle) * 2 <= values.size
}

pub fn of(journeys: [Journey], process: Process) -> Totals {
  claim result.cases == journeys.size
  claim result.open == journeys.count(it => it.outcome == :open)
  claim result.on_route == journeys.count(it => it.outcome != :open and it.path() == process.route)
  claim result.uncertain == journeys.count(it => it.visits.any(visit => visit.is_uncertain))
  claim result.time == journeys.sum(it => it.ended - it.started)
  claim result.detour_time == journeys.sum(time_on_detours)

  // An open case has no part in the median, however young it is.
  claim (result.median_to_close is none) == journeys.all(it => it.outcome == :open)
  claim if result.median_to_close is some(time) {
    is_median(time, journeys.filter(it => it.outcome != :open).map(it => it.ended - it.started))
  }

  closed = journeys.filter(journey => journey.outcome != :open)
  Totals {
    cases: journeys.size,
    open: journeys.size - closed.size,
    on_route: closed.count(journey => journey.path() == process.route),
    uncertain: journeys.count(journey => journey.is_uncertain()),
    time: journeys.sum(journey => journey.duration()),
    detour_time: journeys.sum(journey => journey.detour_time()),
    median_to_close: median(closed.map(journey => journey.duration())),
  }
}

pub fn quick_count(journeys: [Journey], limit: Int) -> Int {
  claim result == journeys.count(it => it.outcome == :closed and it.ended - it.started <= limit)

  // However generous the limit is, the open cases are left over.
  claim result + journeys.count(it => it.outcome == :open) <= journeys.size

  journeys.count(journey => journey.is_quick(limit))
}

spec fn time_in(column: Int, visits: [Visit]) -> Int {
  visits.sum(visit => if visit.column == column { visit.to - visit.from } else { 0 })
}

// The days of the cases that have only ignored rows.
pub fn time_in_no_column(journeys: [Journey]) -> Int {
  claim result == journeys.sum(time_outside_columns)

  journeys.sum(journey => if journey.has_only_ignored_rows() { journey.duration() } else { 0 })
}

spec fn time_outside_columns(journey: Journey) -> Int {
  if journey.has_only_ignored_rows() { journey.ended - journey.started } else { 0 }
}

// A column that no case visited has no entry.
pub fn time_by_column(journeys: [Journey]) -> Map<Int, Int> {
  // The columns' totals and the days in no column add up to the cases' durations.
  claim result.values().sum() + journeys.sum(time_outside_columns)
    == journeys.sum(journey => journey.ended - journey.started)

  // Each column is credited with the stays in it, and with no others.
  claim every column: Int {
    (result.get(column) else 0) == journeys.sum(journey => time_in(column, journey.visits))
  }

  var times = Map<Int, Int>()
  for done, journey in journeys {
    invariant times.values().sum() + journeys[..done].sum(time_outside_columns)
      == journeys[..done].sum(it => it.ended - it.started)
    invariant every column: Int {
      (times.get(column) else 0) == journeys[..done].sum(it => time_in(column, it.visits))
    }

    spec before = times
    for i, visit in journey.visits {
      invariant times.values().sum()
        == before.values().sum() + journey.visits[..i].sum(it => it.time())
      invariant every column: Int {
        (times.get(column) else 0)
          == (before.get(column) else 0) + time_in(column, journey.visits[..i])
      }

      times.get_or_insert(visit.column, 0) += visit.time()
    }
  }

  times
}

fn median(values: [Int]) -> Int? {
  claim (result is none) == values.is_empty()
  claim if result is some(middle) { is_median(middle, values) }

  sorted = values.sorted()
  upper = try sorted.get(sorted.size / 2)
  (sorted[(sorted.size - 1) / 2] + upper) / 2
}
