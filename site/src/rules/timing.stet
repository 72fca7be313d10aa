// Gives a time to each of a case's rows. One that has only a date could have come at any hour, so
// it's tied with another row that day, and the rows that have clocks stay where they were logged.
import ../log/log { Case, Entry }
import ../log/timestamps { Time }
import ./process { Process }
import ./ties { Event }

// A row without a clock keeps its date, and takes the time of a row that day with one, if any has.
pub spec fn is_timed_right(at: Time, entry: Entry, case: Case) -> Bool {
  has_company = any it in case.entries {
    it.has_clock and case.date_of(it.at) == case.date_of(entry.at)
  }

  if entry.has_clock or not has_company { return at == entry.at }
  case.date_of(at) == case.date_of(entry.at)
    and any it in case.entries { it.has_clock and it.at == at }
}

// `numbers` has the column of each status.
pub fn events_of(case: Case, numbers: [Int], process: Process) -> List<Event> {
  claim result.size == case.entries.size
  claim every i, entry in case.entries {
    is_timed_right(result[i].at, entry, case) and numbers.get(entry.status) == result[i].column
  }

  ranks = numbers.map(column => process.rank(column))
  clocked = case.entries.filter(entry => entry.has_clock).group_by(entry => case.date_of(entry.at))
  case.entries.map(entry => {
    column = numbers[entry.status]
    if not entry.has_clock and clocked.get(case.date_of(entry.at)) is some(same_day) {
      Event { at: time_among(same_day, entry, case, ranks), column }
    } else {
      Event { at: entry.at, column }
    }
  })
}

// A stop that the case hadn't yet passed goes with the first entry that's further along. Anything
// else goes with the last, since it may have closed or reopened the case. `ranks` is by status.
fn time_among(same_day: [Entry], entry: Entry, case: Case, ranks: [Int]) -> Time {
  claim same_day.any(it => it.at == result)

  rank = ranks[entry.status]
  further = same_day.filter(it => 0 <= rank < ranks[it.status])
  if further.min_by(it => it.at) is some(first)
      and not case.entries.any(it => it.at < entry.at and ranks[it.status] > rank) {
    return first.at
  }

  same_day.max_by(it => it.at)?.at else panic("the day has an entry")
}
