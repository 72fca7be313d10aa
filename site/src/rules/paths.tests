import ./examples { carrier, decision, intake, traced }

test "cases share a group when their columns match, whatever their times and ties" {
  groups = group([
    traced([(0, intake), (1, carrier), (2, decision)]),
    traced([(0, intake), (1, carrier)]),
    traced([(9, decision), (9, carrier), (9, intake)]),
    traced([(0, intake), (1, carrier), (2, intake), (3, carrier), (4, decision)]),
  ])
  expect groups.map(group => group.cases) == [[0, 2], [1], [3]]
  expect groups[1].path == [intake, carrier]
}

expect group([]).is_empty()
