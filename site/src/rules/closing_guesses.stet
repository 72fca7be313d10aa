// Finds the columns that close cases only by a guess, so that the supervisor can be asked.
import ../log/log { Log }
import ./setup { Setup }
import ./study { Study }

// `cases` counts those that end in the column.
pub data Guess { key column: Int, cases: Int }

pub fn find(study: Study) -> List<Guess> {
  // Each such column is listed with its own count, most first, and no other column is.
  claim every number, column in study.columns {
    (column.closes and column.is_guessed) == any guess in result { guess.column == number }
  }

  claim every guess in result {
    guess.cases == study.journeys.count(it => it.visits.last()?.column == guess.column)
  }

  claim every i in 1..result.size { result[i - 1].cases >= result[i].cases }

  List
    .filled_by(study.columns.size, number => number)
    .filter(number => study.columns[number].closes and study.columns[number].is_guessed)
    .map(column => Guess {
      column,
      cases: study.journeys.count(journey => journey.visits.last()?.column == column),
    })
    .sorted_by(guess => -guess.cases)
}

// A case is quick only if she has said that its last column closes, or is asked about that column.
pub proof fn quick_is_confirmed_or_asked(log: Log, setup: Setup, limit: Int) {
  claim if study.of(log, setup) returns found and find(found) returns guesses {
    every journey in found.journeys {
      if journey.is_quick(limit) {
        last = journey.visits[journey.visits.size - 1].column
        (found.columns.get(last) is some(column) and setup.closes.get(column.key) == true)
          or any guess in guesses { guess.column == last }
      }
    }
  }
}
