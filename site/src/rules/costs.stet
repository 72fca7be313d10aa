// Finds the detours and the repeated handoffs, and ranks them by the time that they consume.
import ./journey { Journey, Visit, time_on_detours }

// A loop comes back to the stop that it left, and a side trip goes on from somewhere else.
// A case is still on an unfinished one when the log ends.
pub table Kind | label: Str {
  round_trip   | "Loop"
  side_trip    | "Side trip"
  unfinished   | "Unfinished"
  handoff      | "Repeated handoff"
}

// Something that costs time. The time is what's spent in the columns of `through`, and `from` and
// `to` are the columns on either side.
pub data Pattern { kind: Kind, from: Int?, through: List<Int>, to: Int? = none }

pub data Occurrence { pattern: Pattern, time: Int, is_uncertain: Bool }

// `cases` holds positions in the list of journeys, and `uncertain` counts occurrences.
pub data Cost {
  pattern: Pattern,
  cases: List<Int> = [],
  occurrences: Int = 0,
  uncertain: Int = 0,
  time: Int = 0,
}

pub fn ranked_detours(journeys: [Journey]) -> List<Cost> {
  claim is_ranking(result, journeys.map(detours))

  // The table's days add up to the figure above the board.
  claim result.sum(cost => cost.time) == journeys.sum(time_on_detours)

  ranked(journeys.map(detours))
}

pub fn ranked_handoffs(journeys: [Journey]) -> List<Cost> {
  claim is_ranking(result, journeys.map(repeated_handoffs))

  ranked(journeys.map(repeated_handoffs))
}

spec fn time_of(pattern: Pattern, found: [Occurrence]) -> Int {
  found.sum(it => if it.pattern == pattern { it.time } else { 0 })
}

spec fn count_of(pattern: Pattern, found: [Occurrence]) -> Int {
  found.count(it => it.pattern == pattern)
}

spec fn uncertain_of(pattern: Pattern, found: [Occurrence]) -> Int {
  found.count(it => it.pattern == pattern and it.is_uncertain)
}

// The cost adds up its own pattern's occurrences, and lists each of their cases once.
spec fn is_tally(cost: Cost, by_case: [List<Occurrence>]) -> Bool {
  cost.time == by_case.sum(found => time_of(cost.pattern, found))
    and cost.occurrences == by_case.sum(found => count_of(cost.pattern, found))
    and cost.uncertain == by_case.sum(found => uncertain_of(cost.pattern, found))
    and (every case in cost.cases { 0 <= case < by_case.size })
    and (every i in 1..cost.cases.size { cost.cases[i - 1] < cost.cases[i] })
    and every case, found in by_case { cost.cases.has(case) == (count_of(cost.pattern, found) > 0) }
}

// Each pattern that was found has one cost, and the costliest comes first.
spec fn is_ranking(costs: [Cost], by_case: [List<Occurrence>]) -> Bool {
  (every cost in costs { cost.occurrences > 0 and is_tally(cost, by_case) })
    and (every found in by_case {
      every it in found {
        any cost in costs { cost.pattern == it.pattern }
      }
    })
    and every j in 0..costs.size {
      every i in 0..j {
        costs[i].time >= costs[j].time and costs[i].pattern != costs[j].pattern
      }
    }
}

// `by_case` has what was found in each journey.
fn ranked(by_case: [List<Occurrence>]) -> List<Cost> {
  claim is_ranking(result, by_case)
  claim result.sum(cost => cost.time) == by_case.sum(found => found.sum(it => it.time))

  var costs = Map<Pattern, Cost>()
  for case, found in by_case {
    invariant every pattern: Pattern {
      cost = cost_of(pattern, costs)
      cost.pattern == pattern and is_tally(cost, by_case[..case])
    }

    invariant every _, cost in costs {
      cost.occurrences > 0 and every it in cost.cases { it < case }
    }

    invariant every earlier in by_case[..case] {
      every it in earlier { costs.has(it.pattern) }
    }

    invariant costs.values().sum(cost => cost.time)
      == by_case[..case].sum(earlier => earlier.sum(it => it.time))

    add_case(edit costs, case, found)
  }

  prove every pattern, cost in costs {
    cost == cost_of(pattern, costs) and cost.pattern == pattern and is_tally(cost, by_case)
  }

  unsorted = costs.values()
  prove every j in 0..unsorted.size {
    every i in 0..j { unsorted[i].pattern != unsorted[j].pattern }
  }

  unsorted.sorted_by(cost => (-cost.time, -cost.occurrences))
}

spec fn cost_of(pattern: Pattern, costs: Map<Pattern, Cost>) -> Cost {
  costs.get(pattern) else Cost { pattern }
}

spec fn has_added(after: Cost, before: Cost, case: Int, found: [Occurrence]) -> Bool {
  after.pattern == before.pattern
    and after.time == before.time + time_of(before.pattern, found)
    and after.occurrences == before.occurrences + count_of(before.pattern, found)
    and after.uncertain == before.uncertain + uncertain_of(before.pattern, found)
    and after.cases
      == if count_of(before.pattern, found) > 0 { before.cases + [case] } else { before.cases }
}

fn add_case(edit costs: Map<Pattern, Cost>, case: Int, occurrences: [Occurrence]) {
  proved require every pattern, cost in costs {
    cost.pattern == pattern and cost.occurrences > 0 and cost.cases.last() != case
  }

  claim every pattern: Pattern {
    has_added(cost_of(pattern, costs), cost_of(pattern, old costs), case, occurrences)
  }

  claim every _, cost in costs { cost.occurrences > 0 }
  claim costs.values().sum(it => it.time)
    == (old costs).values().sum(it => it.time) + occurrences.sum(it => it.time)

  for i, found in occurrences {
    invariant every pattern: Pattern {
      has_added(cost_of(pattern, costs), cost_of(pattern, old costs), case, occurrences[..i])
    }

    invariant every _, cost in costs { cost.occurrences > 0 }
    invariant costs.values().sum(it => it.time)
      == (old costs).values().sum(it => it.time) + occurrences[..i].sum(it => it.time)

    edit cost = costs.get_or_insert(found.pattern, Cost { pattern: found.pattern })
    if cost.cases.last() != case { cost.cases.push(case) }
    if found.is_uncertain { cost.uncertain += 1 }
    cost.occurrences += 1
    cost.time += found.time
  }
}

// The occurrence describes the visits from `start` on, which all are on a detour.
spec fn is_stretch(found: Occurrence, visits: [Visit], start: Int) -> Bool {
  end = start + found.pattern.through.size
  0 <= start < end <= visits.size
    and (every i in start..end { visits[i].step.is_detour() })
    and found.pattern.through == visits[start..end].map(visit => visit.column)
    and found.time == visits[start..end].sum(visit => visit.to - visit.from)
    and found.is_uncertain == visits[start..end].any(visit => visit.is_uncertain)
}

// A detour lasts until the case gets further than before. The second stay at the stop that it left
// is part of it, and ends it, so that going round three times is three loops.
pub fn detours(journey: Journey) -> List<Occurrence> {
  // Nothing is listed for a case that only went onward, and no day is blamed twice or made up.
  claim if journey.visits.all(visit => visit.step is :onward(_)) { result.is_empty() }
  claim result.sum(found => found.time) == time_on_detours(journey)

  // Each detour is one stretch of the case's stays, and has that stretch's days. Together they list
  // every stay on a detour once, even one that took no time.
  claim every found in result {
    any start in 0..journey.visits.size { is_stretch(found, journey.visits, start) }
  }

  claim result.flat_map(found => found.pattern.through)
    == journey.visits.filter(visit => visit.step.is_detour()).map(visit => visit.column)

  visits = journey.visits
  var found = List<Occurrence>(), stop: Int? = none, start = 0
  for i, visit in visits {
    invariant start == i or (i < visits.size and visits[i].step.is_detour())
    invariant found.sum(it => it.time) + visits[start..i].sum(it => it.time())
      == visits[..i].sum(it => it.detour_time())
    invariant 0 <= start <= i and every j in start..i { visits[j].step.is_detour() }
    invariant every it in found {
      any first in 0..visits.size { is_stretch(it, visits, first) }
    }

    invariant found.flat_map(it => it.pattern.through) + visits[start..i].map(it => it.column)
      == visits[..i].filter(it => it.step.is_detour()).map(it => it.column)

    if not visit.step.is_detour() {
      (stop, start) = (visit.column, i + 1)
      continue
    }

    next = visits.get(i + 1)
    if visit.column == stop {
      found.push(detour(:round_trip, stop, visits[start..i + 1], none))
    } else if next is none and journey.outcome == :open {
      found.push(detour(:unfinished, stop, visits[start..], none))
    } else if next?.step.is_detour() != true {
      found.push(detour(:side_trip, stop, visits[start..i + 1], next?.column))
    } else {
      continue
    }

    prove is_stretch(found[found.size - 1], visits, start)
    start = i + 1
  }

  found
}

fn detour(kind: Kind, from: Int?, visits: [Visit], to: Int?) -> Occurrence {
  Occurrence {
    pattern: Pattern { kind, from, through: visits.map(visit => visit.column), to },
    time: visits.sum(visit => visit.time()),
    is_uncertain: visits.any(visit => visit.is_uncertain),
  }
}

// The case moved into visit `i`, and neither side of that move is in uncertain order.
spec fn is_sure_move(visits: [Visit], i: Int) -> Bool {
  0 < i < visits.size and not visits[i - 1].is_uncertain and not visits[i].is_uncertain
}

spec fn is_repeat(visits: [Visit], i: Int) -> Bool {
  is_sure_move(visits, i) and any j in 1..i {
    is_sure_move(visits, j)
      and visits[j - 1].column == visits[i - 1].column
      and visits[j].column == visits[i].column
  }
}

// `found` has each repeat among the first `count` visits, with the wait after it, and nothing else.
spec fn lists_repeats(found: [Occurrence], visits: [Visit], count: Int) -> Bool {
  repeats = range_list(0, count).filter(i => is_repeat(visits, i))
  found.size == repeats.size and every place, i in repeats {
    0 < i < visits.size
      and found[place].pattern == handoff(visits[i - 1].column, visits[i].column)
      and found[place].time == visits[i].to - visits[i].from
      and not found[place].is_uncertain
  }
}

spec fn handoff(from: Int, to: Int) -> Pattern { Pattern { kind: :handoff, from, through: [to] } }

// A handoff is repeated each time that a case makes it again, and costs the wait that follows. One
// whose order is uncertain may never have happened, so it's left out.
pub fn repeated_handoffs(journey: Journey) -> List<Occurrence> {
  claim lists_repeats(result, journey.visits, journey.visits.size)

  // No wait is counted twice.
  claim result.sum(it => it.time) <= journey.ended - journey.started

  if journey.has_only_ignored_rows() { return [] }
  var found = List<Occurrence>(), made = Set<Pattern>()
  for i in 1..journey.visits.size {
    spec visits = journey.visits

    invariant lists_repeats(found, visits, i)
    invariant every j in 1..i {
      if is_sure_move(visits, j) { made.has(handoff(visits[j - 1].column, visits[j].column)) }
    }

    invariant every pattern in made {
      any j in 1..i {
        is_sure_move(visits, j) and pattern == handoff(visits[j - 1].column, visits[j].column)
      }
    }

    invariant found.sum(it => it.time) <= visits[..i].sum(it => it.time())

    (from, to) = (journey.visits[i - 1], journey.visits[i])
    if from.is_uncertain or to.is_uncertain { continue }
    pattern = Pattern { kind: :handoff, from: from.column, through: [to.column] }
    if made.has(pattern) {
      found.push(Occurrence { pattern, time: to.time(), is_uncertain: false })
    }

    made.add(pattern)
  }

  found
}
