import ./examples { carrier, decision, intake, needs_info, official, traced }

// Each case is its value, and its days on a detour. It closes on day 3, if it has none.
fn compared(cases: [(Value, Int)]) -> List<Group> {
  journeys = cases.map(((_, days)) => if days == 0 {
    traced([(0, intake), (1, carrier), (3, decision)])
  } else {
    traced([(0, intake), (1, carrier), (2, needs_info), (2 + days, decision)])
  })

  field = Field { name: "Field", values: cases.map(case => case.0) }
  compare(study_of(journeys), [field], Map(), 0, 3)
}

fn study_of(journeys: [Journey]) -> Study {
  Study { columns: [], process: official, is_route_guessed: false, journeys, start: 0, end: 100 }
}

fn names(groups: [Group]) -> Text { groups.map(group => group.value.name()).join(", ") }

test "most detour days come first, then most cases, then by name" {
  given = [("b 10", 0), ("Z", 0), ("B 9", 0), ("Y", 2), ("X", 1), ("Z", 0), ("X", 0), ("a", 0)]
  cases = given.map(((text, days)) => (Value.given(text), Int(days))) + [(Value.not_given, 0)]
  expect names(compared(cases)) == "Y, X, Z, a, B 9, b 10, Not given"
}

test "months go in calendar order, whatever their days" {
  cases: List<(Value, Int)> = [(:month(2026, 4), 9), (:month(2025, 12), 0), (:month(2026, 2), 5)]
  expect names(compared(cases)) == "December 2025, February 2026, April 2026"
}

test "a group is measured from its own cases" {
  groups = compared([(:given("A"), 0), (:not_given, 4), (:given("A"), 5), (:given("A"), 2)])
  expect groups.map(it => (it.cases, it.totals.detour_time, it.quick, it.totals.median_to_close))
    == [([0, 2, 3], 7, 1, 4), ([1], 4, 0, 6)]
  expect groups[0].costliest?.through == [needs_info]
  expect compared([(:not_given, 0)])[0].costliest is none and compared([]).is_empty()
}

test "a field's own choice narrows the cases, but hides none of its groups" {
  (a, b) = (Value.given("A"), Value.given("B"))
  study = study_of([1, 2, 3, 4].map(days => traced([(0, intake), (days, decision)])))
  fields = [
    Field { name: "One", values: [a, a, b, b] },
    Field { name: "Two", values: [a, b, a, a] },
  ]
  choices: Choices = Map.of_pairs([(0, a), (1, b)])
  expect narrow(study, fields, choices) == [study.journeys[1]]
  expect compare(study, fields, choices, 1, 0).map(group => group.cases) == [[0], [1]]
  expect compare(study, fields, choices, 0, 0).map(group => group.cases) == [[1]]
}
