// Suggests columns that may be two names for one status. The supervisor decides.
import ./columns
import ./journey { Journey }
import ./study { Study }

// The column with fewer cases would go into the other.
pub data Suggestion { from: Int, into: Int }

// The cases that visit a column, and where they most often are just before and just after it.
data Profile {
  cases: Set<Int> = Set(),
  before: Map<Int?, Int> = Map(),
  after: Map<Int?, Int> = Map(),
}

// Two offices' words for one status never meet in a case. They also have a word in common, or sit
// between the same neighbors.
pub fn suggest(study: Study) -> List<Suggestion> {
  found = profiles(study.journeys, study.columns.size)
  var suggestions = List<Suggestion>()
  has_reason = study.columns.map(column => columns.is_closed_with_reason(column.name))
  for b, second in study.columns {
    for a, first in study.columns[..b] {
      if first.closes != second.closes or has_reason[a] or has_reason[b] { continue }
      if not share_a_word(first.name, second.name)
          and found[a].neighbors() != found[b].neighbors() {
        continue
      }

      if found[a].cases.any(case => found[b].cases.has(case)) { continue }
      (from, into) = if found[a].cases.size < found[b].cases.size { (a, b) } else { (b, a) }
      suggestions.push(Suggestion { from, into })
    }
  }

  suggestions
}

fn profiles(journeys: [Journey], column_count: Int) -> List<Profile> {
  var found = List.filled(column_count, Profile {})
  for case, journey in journeys {
    for i, visit in journey.visits {
      edit profile = found[visit.column]
      profile.cases.add(case)
      profile.before.increment(journey.visits.get(i - 1)?.column)
      profile.after.increment(journey.visits.get(i + 1)?.column)
    }
  }

  found
}

fn Profile.neighbors(self) -> (Int?, Int?) { (commonest(@before), commonest(@after)) }

fn commonest(counts: Map<Int?, Int>) -> Int? { try counts.keys().max_by(column => counts[column]) }

// Short words such as "to" and "with" say nothing.
fn share_a_word(first: Str, second: Str) -> Bool {
  others = columns.words_of(second)
  columns.words_of(first).any(word => word.size > 4 and others.has(word))
}
