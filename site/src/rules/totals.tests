import ./examples { carrier, decision, intake, needs_info, official, traced, withdrawn }

fn cases() -> List<Journey> {
  [
    traced([(0, intake), (1, carrier), (4, decision)]),
    traced([(0, intake), (2, carrier), (3, needs_info), (8, carrier), (20, decision)]),
    traced([(0, intake), (10, withdrawn)]),
    traced([(0, intake), (30, carrier), (30, decision)]),
    traced([(99, intake)]),
  ]
}

test "the totals match those worked out by hand" {
  expect of(cases(), official) == Totals {
    cases: 5,
    open: 1,
    on_route: 2,
    uncertain: 1,
    time: 65,
    detour_time: 17,
    median_to_close: 15,
  }
}

test "the youngest case is open, so it isn't quick" {
  expect quick_count(cases(), 3) == 0 and quick_count(cases(), 10) == 2
}

test "time goes to the column in which it was spent" {
  times = time_by_column(cases())
  expect [intake, carrier, needs_info, decision].map(column => times[column]) == [44, 16, 5, 0]
}

test "there's no median until a case has closed" {
  expect of(cases()[4..], official).median_to_close is none
  expect of(cases()[..3], official).median_to_close == 10
}
