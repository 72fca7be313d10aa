// Lemmas for timing.stet.
part of timing

spec fn are_by_date(clocked: Map<Int, List<Entry>>, case: Case) -> Bool {
  (every date, same_day in clocked {
    every it in same_day {
      case.entries.has(it) and it.has_clock and case.date_of(it.at) == date
    }
  })
    and every it in case.entries {
      not it.has_clock or (clocked.get(case.date_of(it.at)) is some(same_day) and same_day.has(it))
    }
}

// Unless it's off the route or a step back, a date alone comes no later than the day's rows that
// are further along. It's with one of those, or else it comes last.
spec fn is_placed(at: Time, entry: Entry, case: Case, ranks: [Int]) -> Bool {
  if entry.has_clock or (ranks.get(entry.status) else -1) < 0 { return true }
  if any it in case.entries { it.at < entry.at and is_further(it, entry, ranks) } { return true }
  (every it in case.entries {
    if is_company(it, entry, case) and is_further(it, entry, ranks) { at <= it.at }
  })
    and ((any it in case.entries {
      it.has_clock and it.at == at and is_further(it, entry, ranks)
    }) or every it in case.entries { it.at <= at or not is_company(it, entry, case) })
}

spec fn is_further(other: Entry, entry: Entry, ranks: [Int]) -> Bool {
  (ranks.get(other.status) else -1) > (ranks.get(entry.status) else -1)
}

proof fn placing_goes_forward(
  events: [Event],
  possible: [Event],
  case: Case,
  numbers: [Int],
  process: Process,
) {
  require is_possible(possible, case, numbers) and ties.could_go_forward(possible, process)
  require events.size == case.entries.size
  require every i, entry in case.entries {
    is_placed(events[i].at, entry, case, numbers.map(column => process.rank(column)))
  }

  require every i, entry in case.entries {
    is_timed_right(events[i].at, entry, case) and numbers.get(entry.status) == events[i].column
  }

  claim ties.could_go_forward(events, process)
}
