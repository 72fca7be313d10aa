// Where the cards are at one moment of the replay.
import ./journey { Journey, Visit }

// `row` is 0 for the column's newest arrival, and `came_from` is the column before this one.
pub data Card { key id: Text, visit: Visit, came_from: Int, row: Int = 0 }

// `counts` has every column's cases, and `cards` only those that there's room to draw.
pub data Snapshot { counts: List<Int>, cards: List<Card> }

pub fn at(now: Int, journeys: [Journey], column_count: Int, rows: Int) -> Snapshot {
  var piles = List.filled(column_count, List<(Int, Int, Int)>())
  for case, journey in journeys {
    begun = journey.visits.partition_point(visit => visit.from <= now)
    visit = journey.visits.get(begun - 1) else continue
    piles[visit.column].push((-visit.from, case, begun - 1))
  }

  var cards = List<Card>()
  for pile in piles {
    for row, (_, case, place) in pile.sorted().first_items(rows) {
      visits = journeys[case].visits
      came_from = visits[max(place - 1, 0)].column
      cards.push(Card { id: journeys[case].id, visit: visits[place], came_from, row })
    }
  }

  // A card that keeps its place in this list isn't moved in the document, and so can slide.
  cards.sort_by(card => card.id[..])
  Snapshot { counts: piles.map(pile => pile.size), cards }
}
