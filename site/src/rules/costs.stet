// Finds the detours and the repeated handoffs, and ranks them by the time that they consume.
import ./journey { Journey, Visit }

// A loop comes back to the stop that it left, and a side trip goes on from somewhere else.
// A case is still on an unfinished one when the log ends.
pub table Kind | label: Str {
  round_trip   | "Loop"
  side_trip    | "Side trip"
  unfinished   | "Unfinished"
  handoff      | "Repeated handoff"
}

// Something that costs time. The time is what's spent in the columns of `through`, and `from` and
// `to` are the columns on either side.
pub data Pattern { kind: Kind, from: Int?, through: List<Int>, to: Int? = none }

pub data Occurrence { pattern: Pattern, time: Int, is_uncertain: Bool }

// `cases` holds positions in the list of journeys, and `uncertain` counts occurrences.
pub data Cost {
  pattern: Pattern,
  cases: List<Int> = [],
  occurrences: Int = 0,
  uncertain: Int = 0,
  time: Int = 0,
}

// The costliest comes first.
pub fn ranked(journeys: [Journey], find: fn(Journey) -> List<Occurrence>) -> List<Cost> {
  var costs = Map<Pattern, Cost>()
  for case, journey in journeys {
    for found in find(journey) {
      edit cost = costs.get_or_insert(found.pattern, Cost { pattern: found.pattern })
      if cost.cases.last() != case { cost.cases.push(case) }
      if found.is_uncertain { cost.uncertain += 1 }
      cost.occurrences += 1
      cost.time += found.time
    }
  }

  costs.values().sorted_by(cost => (-cost.time, -cost.occurrences))
}

// A detour lasts until the case gets further than before. The second stay at the stop that it left
// is part of it, and ends it, so that going round three times is three loops.
pub fn detours(journey: Journey) -> List<Occurrence> {
  // Nothing is listed for a case that only went onward, and no day is blamed twice or made up.
  claim if journey.visits.all(visit => visit.step is :onward(_)) { result.is_empty() }
  claim result.sum(found => found.time) == journey.detour_time()

  visits = journey.visits
  var found = List<Occurrence>(), stop: Int? = none, start = 0
  for i, visit in visits {
    invariant start == i or (i < visits.size and visits[i].step.is_detour())
    invariant found.sum(it => it.time) + visits[start..i].sum(it => it.time())
      == visits[..i].sum(it => it.detour_time())

    if not visit.step.is_detour() {
      (stop, start) = (visit.column, i + 1)
      continue
    }

    next = visits.get(i + 1)
    if visit.column == stop {
      found.push(detour(:round_trip, stop, visits[start..i + 1], none))
    } else if next is none and journey.outcome == :open {
      found.push(detour(:unfinished, stop, visits[start..], none))
    } else if next?.step.is_detour() != true {
      found.push(detour(:side_trip, stop, visits[start..i + 1], next?.column))
    } else {
      continue
    }

    start = i + 1
  }

  found
}

fn detour(kind: Kind, from: Int?, visits: [Visit], to: Int?) -> Occurrence {
  Occurrence {
    pattern: Pattern { kind, from, through: visits.map(visit => visit.column), to },
    time: visits.sum(visit => visit.time()),
    is_uncertain: visits.any(visit => visit.is_uncertain),
  }
}

// A handoff is repeated each time that a case makes it again, and costs the wait that follows. One
// whose order is uncertain may never have happened, so it's left out.
pub fn repeated_handoffs(journey: Journey) -> List<Occurrence> {
  var found = List<Occurrence>(), made = Set<Pattern>()
  for i in 1..journey.visits.size {
    (from, to) = (journey.visits[i - 1], journey.visits[i])
    if from.is_uncertain or to.is_uncertain { continue }
    pattern = Pattern { kind: :handoff, from: from.column, through: [to.column] }
    if made.has(pattern) {
      found.push(Occurrence { pattern, time: to.time(), is_uncertain: false })
    }

    made.add(pattern)
  }

  found
}
