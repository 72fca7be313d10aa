import ./examples {
  Column, Day, carrier, decision, drawn_case, intake, legal, needs_info, traced, withdrawn,
}

fn stays(case: Journey) -> List<(Int, Int)> {
  case.visits.map(visit => (visit.column, visit.time()))
}

test "unsorted events become visits, and a repeated status is one visit" {
  case = traced([(10, decision), (1, intake), (6, carrier), (3, carrier)])
  expect stays(case) == [(intake, 2), (carrier, 7), (decision, 0)]
  expect (case.duration(), case.outcome, case.is_uncertain()) == (9, :closed, false)
  expect case.is_quick(9) and not case.is_quick(8)
}

test "an open case ages until the log ends, and is never quick" {
  case = traced([(98, intake), (99, carrier)])
  expect stays(case) == [(intake, 1), (carrier, 1)]
  expect case.outcome == :open and not case.is_quick(1000)
}

test "a case that's reopened after its decision is open" {
  case = traced([(0, intake), (1, carrier), (2, decision), (3, carrier)])
  expect case.outcome == :open and case.detour_time() == 97
}

test "each step is judged against the route" {
  case = traced([(0, carrier), (1, needs_info), (3, intake), (7, carrier), (15, withdrawn)])
  expect case.visits.map(visit => visit.step) == [:onward(1), :aside, :back, :back, :exit]
  expect case.detour_time() == 14
}

test "only the tied visits are marked as uncertain" {
  case = traced([(0, intake), (4, decision), (4, carrier)])
  expect case.visits.map(visit => visit.is_uncertain) == [false, true, true]
  expect case.outcome == :closed and case.detour_time() == 0
}

test "a row that's logged twice is no tie" {
  expect not traced([(0, intake), (0, intake), (1, carrier)]).is_uncertain()
}

test "a case that may have been reopened isn't quick" {
  tied = traced([(0, intake), (1, carrier), (2, decision), (2, needs_info)])
  damaged = traced([(0, intake), (1, carrier), (2, decision)], has_skipped_rows: true)
  case = each(tied, damaged)
  expect case.outcome == :probably_closed and not case.is_quick(1000)
}

test "a case that's withdrawn again as it reaches the carrier may have been reopened" {
  case = traced([(0, intake), (1, withdrawn), (2, carrier), (2, withdrawn)])
  expect case.outcome == :probably_closed and case.ended == 2
}

test "a tie casts no doubt if the case had been reopened before it, or if all of it closes" {
  reopened = traced([(0, intake), (1, decision), (2, carrier), (3, carrier), (3, decision)])
  closed_twice = traced([(0, intake), (1, decision), (2, withdrawn), (2, decision)])
  expect each(reopened, closed_twice).outcome == :closed
}

// Here the route goes on after a decision, which closes a case, to a stop that doesn't.
fn with_later_stop(events: [(Int, Int)]) -> Journey {
  longer = Process { route: [intake, decision, legal, withdrawn], closing: [decision, withdrawn] }
  trace("case", events.map(((at, column)) => Event { at, column }), false, longer, 100)
}

test "a case whose ties can follow the route does, even past a closing column" {
  expect with_later_stop([(0, intake), (1, legal), (1, decision)]).outcome == :open
  expect with_later_stop([(0, intake), (1, decision), (2, withdrawn), (2, legal)]).outcome
    == :closed
}

test "but one that has strayed ends in the closing column" {
  case = with_later_stop([(0, intake), (1, needs_info), (2, legal), (2, decision)])
  expect case.path() == [intake, needs_info, legal, decision]
  expect case.outcome == :probably_closed and case.detour_time() == 1
}

test "visits follow each other with no gap, each in a new column" (
  first: Column,
  rest: List<(Day, Column)>,
) {
  visits = drawn_case(first, rest).visits
  for i in 1..visits.size {
    expect visits[i].from == visits[i - 1].to and visits[i].column != visits[i - 1].column
  }
}
