// Gives a time to each of a case's rows. One that has only a date could have come at any hour, so
// it's tied with another row that day, and the rows that have clocks stay where they were logged.
import ../log/log { Case, Entry }
import ../log/timestamps { Time }
import ./process { Process }
import ./ties { Event }

part proofs/timing

// The other row has a clock, and is on the entry's day.
spec fn is_company(other: Entry, entry: Entry, case: Case) -> Bool {
  other.has_clock and case.date_of(other.at) == case.date_of(entry.at)
}

// A row without a clock keeps its date, and takes the time of a row that day with one, if any has.
pub spec fn is_timed_right(at: Time, entry: Entry, case: Case) -> Bool {
  has_company = any it in case.entries { is_company(it, entry, case) }
  if entry.has_clock or not has_company { return at == entry.at }
  case.date_of(at) == case.date_of(entry.at)
    and any it in case.entries { it.has_clock and it.at == at }
}

// The events are what may have happened: the case's rows, with any hour for each date alone.
pub spec fn is_possible(events: [Event], case: Case, numbers: [Int]) -> Bool {
  events.size == case.entries.size and every i, entry in case.entries {
    numbers.get(entry.status) == events[i].column
      and case.date_of(events[i].at) == case.date_of(entry.at)
      and (events[i].at == entry.at or not entry.has_clock)
  }
}

// `numbers` has the column of each status.
pub fn events_of(case: Case, numbers: [Int], process: Process) -> List<Event> {
  claim result.size == case.entries.size
  claim every i, entry in case.entries {
    is_timed_right(result[i].at, entry, case) and numbers.get(entry.status) == result[i].column
  }

  // If some hours let the case only go forward, so do those that are chosen.
  claim every possible: List<Event> {
    if is_possible(possible, case, numbers) and ties.could_go_forward(possible, process) {
      ties.could_go_forward(result, process)
    }
  } by {
    placing_goes_forward(result, possible, case, numbers, process)
  }

  ranks = numbers.map(column => process.rank(column))
  clocked = case.entries.filter(entry => entry.has_clock).group_by(entry => case.date_of(entry.at))
  case.entries.map(entry => Event {
    at: time_of(entry, clocked, case, ranks),
    column: numbers[entry.status],
  })
}

// `clocked` has the case's entries that have clocks, by date.
fn time_of(entry: Entry, clocked: Map<Int, List<Entry>>, case: Case, ranks: [Int]) -> Time {
  proved require are_by_date(clocked, case)

  claim is_timed_right(result, entry, case) and is_placed(result, entry, case, ranks)

  if entry.has_clock { return entry.at }
  same_day = clocked.get(case.date_of(entry.at)) else return entry.at
  time_among(same_day, entry, case, ranks)
}

// A stop that the case hadn't yet passed goes with the first entry that's further along. Anything
// else goes with the last, since it may have closed or reopened the case. `ranks` is by status.
fn time_among(same_day: [Entry], entry: Entry, case: Case, ranks: [Int]) -> Time {
  proved require not entry.has_clock
  proved require every it in same_day { case.entries.has(it) and is_company(it, entry, case) }
  proved require every it in case.entries { same_day.has(it) or not is_company(it, entry, case) }

  claim is_timed_right(result, entry, case)
  claim is_placed(result, entry, case, ranks)

  rank = ranks[entry.status]
  further = same_day.filter(it => 0 <= rank < ranks[it.status])
  if further.min_by(it => it.at) is some(first)
      and not case.entries.any(it => it.at < entry.at and ranks[it.status] > rank) {
    return first.at
  }

  same_day.max_by(it => it.at)?.at else panic("the day has an entry")
}
