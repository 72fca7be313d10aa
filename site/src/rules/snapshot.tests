import ./examples { carrier, decision, intake, traced }

fn cases() -> List<Journey> {
  [traced([(1, intake), (5, carrier), (5, decision)]), traced([(2, intake), (9, carrier)])]
}

test "a card appears at its first event, and moves at the very time of the next" {
  expect [0, 1, 4, 5, 9].map(now => at(now, cases(), 3, 8).counts)
    == [[0, 0, 0], [1, 0, 0], [2, 0, 0], [1, 0, 1], [0, 1, 1]]
}

test "a full column draws its newest cards, and still counts them all" {
  snapshot = at(4, cases(), 3, 1)
  expect snapshot.counts[intake] == 2 and snapshot.cards.map(card => card.visit.from) == [2]
}
