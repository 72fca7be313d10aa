// Finds the columns that close cases only by a guess, so that the supervisor can be asked.
import ../log/log { Log }
import ./dead_ends
import ./setup { Setup }
import ./study { Study }

// A case is quick only if she has said that its last column closes, or is asked about that column.
pub proof fn quick_is_confirmed_or_asked(log: Log, setup: Setup, limit: Int) {
  claim if study.of(log, setup) returns found {
    every journey in found.journeys {
      last = journey.visits[journey.visits.size - 1].column
      if journey.is_quick(limit) {
        (found.columns.get(last) is some(column) and setup.closes.get(column.key) == true)
          or any asked in dead_ends.find(found) { asked.column == last }
      }
    }
  }
}
