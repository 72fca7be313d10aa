import ./examples {
  Column, Day, carrier, decision, drawn_case, intake, legal, needs_info, traced, withdrawn,
}

const asks_for_info = Pattern { kind: :round_trip, from: carrier, through: [needs_info, carrier] }

fn looped_twice() -> Journey {
  traced([
    (0, intake),
    (1, carrier),
    (2, needs_info),
    (4, carrier),
    (8, needs_info),
    (16, carrier),
    (32, decision),
  ])
}

fn listed(found: [Occurrence]) -> List<(Pattern, Int)> { found.map(it => (it.pattern, it.time)) }

test "going round twice is two loops, each with the second stay at the carrier" {
  expect listed(detours(looped_twice())) == [(asks_for_info, 6), (asks_for_info, 24)]
}

test "a side trip costs only its own stay" {
  case = traced([(0, intake), (1, legal), (6, carrier), (20, decision)])
  trip = Pattern { kind: :side_trip, from: intake, through: [legal], to: carrier }
  expect listed(detours(case)) == [(trip, 5)]
}

test "a case may begin on a detour, and may still be on one when the log ends" {
  case = traced([(0, legal), (3, intake), (90, needs_info)])
  expect listed(detours(case)) == [
    (Pattern { kind: :side_trip, from: none, through: [legal], to: intake }, 3),
    (Pattern { kind: :unfinished, from: intake, through: [needs_info] }, 10),
  ]
}

test "a shortcut and a withdrawal aren't detours" {
  expect detours(traced([(0, intake), (5, each(decision, withdrawn))])).is_empty()
}

test "only the second and later handoffs between two columns count" {
  expect listed(repeated_handoffs(looped_twice())) == [
    (Pattern { kind: :handoff, from: carrier, through: [needs_info] }, 8),
    (Pattern { kind: :handoff, from: needs_info, through: [carrier] }, 16),
  ]
}

test "a handoff that a tie may have produced isn't a repeat" {
  case = traced([(0, intake), (1, carrier), (2, intake), (2, legal), (3, carrier), (4, decision)])
  expect repeated_handoffs(case).is_empty()
}

test "costs are ranked by time, and count a case once however often it loops" {
  costs = ranked_detours([
    traced([(0, intake), (1, legal), (2, carrier)]),
    looped_twice(),
    traced([(0, intake), (1, legal), (1, carrier)]),
    traced([(0, intake), (1, legal), (3, carrier)]),
  ])
  expect costs.map(it => (it.time, it.cases, it.occurrences, it.uncertain))
    == [(30, [1], 2, 0), (3, [0, 2, 3], 3, 1)]
}

test "every detour visit is in exactly one detour" (first: Column, rest: List<(Day, Column)>) {
  case = drawn_case(first, rest)
  strays = case.visits.filter(visit => visit.step.is_detour()).map(visit => visit.column)
  expect detours(case).flat_map(found => found.pattern.through) == strays
  expect ranked_detours([case]).sum(cost => cost.time) == case.detour_time()
}

test "each detour is named for where it left the route, and for how it ended" (
  first: Column,
  rest: List<(Day, Column)>,
) {
  case = drawn_case(first, rest)
  visits = case.visits
  var end = 0
  for found in detours(case) {
    start =
      end + (visits[end..].find_where(visit => visit.step.is_detour()) else panic("it has a stay"))
    end = start + found.pattern.through.size
    left = visits[..start].last_where(visit => visit.step is :onward(_))?.column
    (kind, to): (Kind, Int?) = if visits[end - 1].column == left {
      (:round_trip, none)
    } else if end == visits.size and case.outcome == :open {
      (:unfinished, none)
    } else {
      (:side_trip, visits.get(end)?.column)
    }

    expect found.pattern == Pattern { kind, from: left, through: case.path()[start..end], to }

    // It goes on until it's back where it left, or the next stay is no detour, and no longer.
    expect kind == :round_trip or visits.get(end)?.step.is_detour() != true
    expect visits[start..end - 1].all(visit => visit.column != left)
  }
}
