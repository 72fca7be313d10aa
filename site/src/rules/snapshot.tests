import ./examples { Column, Day, carrier, decision, drawn_case, intake, traced }

fn cases() -> List<Journey> {
  [traced([(1, intake), (5, carrier), (5, decision)]), traced([(2, intake), (9, carrier)])]
}

test "a card appears at its first event, and moves at the very time of the next" {
  expect [0, 1, 4, 5, 9].map(now => at(now, cases(), 3, 8).counts)
    == [[0, 0, 0], [1, 0, 0], [2, 0, 0], [1, 0, 1], [0, 1, 1]]
}

test "a full column draws its newest cards, and still counts them all" {
  snapshot = at(4, cases(), 3, 1)
  expect snapshot.counts[intake] == 2 and snapshot.cards.map(card => card.visit.from) == [2]
}

test "at any moment, each case is counted once, in the column that it last entered" (
  drawn: List<(Column, List<(Day, Column)>)>,
  now: Day,
) {
  journeys = drawn.map(((first, rest)) => drawn_case(first, rest))
  places = journeys.filter_map(case => case.visits.last_where(visit => visit.from <= now)?.column)
  snapshot = at(now, journeys, 6, 2)
  expect snapshot.counts == List.filled_by(6, column => places.count(place => place == column))
  for column, count in snapshot.counts {
    expect snapshot.cards.count(card => card.visit.column == column) == min(count, 2)
  }
}
