// Finds the columns that may close cases although their names don't say so. The supervisor decides.
import ./study { Study }

// `cases` counts those that are still in the column when the log ends, and `time` adds up those
// last stays.
pub data DeadEnd { key column: Int, cases: Int, time: Int }

// A dead end is off the route and only guessed to be open, and it still holds more than half of
// the cases that reached it. The one with the most time comes first.
pub fn find(study: Study) -> List<DeadEnd> {
  var found = List<DeadEnd>()
  for number, column in study.columns {
    if column.closes or not column.is_guessed or study.process.route.has(number) { continue }
    reached = study.journeys.count(journey => journey.visits.any(visit => visit.column == number))
    stays = study.journeys
      .filter_map(journey => journey.visits.last())
      .filter(visit => visit.column == number)
    if stays.size * 2 > reached {
      found.push(DeadEnd { column: number, cases: stays.size, time: stays.sum(it => it.time()) })
    }
  }

  found.sorted_by(dead_end => -dead_end.time)
}
