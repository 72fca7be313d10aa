import ./examples {
  Column, Day, carrier, decision, drawn_case, intake, needs_info, official, traced, withdrawn,
}

test "moves are counted up to a moment, and each flow is judged against the route" {
  flows = of(
    [
      traced([(5, intake), (9, carrier), (10, needs_info), (11, withdrawn)]),
      traced([(0, intake), (0, carrier), (1, intake), (2, decision)]),
    ],
    official,
  )
  expect flows.map(flow => (flow.from, flow.to, flow.kind)) == [
    (intake, carrier, :route),
    (intake, decision, :shortcut),
    (carrier, intake, :detour),
    (carrier, needs_info, :detour),
    (needs_info, withdrawn, :exit),
  ]
  expect [8, 9].map(now => flows[0].moves_by(now)) == [1, 2] and flows[0].uncertain_by(9) == 1
}

test "arrows end at their own columns, and never share a line" (pairs: List<(Column, Column)>) {
  forward = Map.of(pairs.filter(((from, to)) => from < to), pair => (pair, true)).keys()
  placed = arrows(forward.map(((from, to)) => Flow { from, to, kind: :route }))
  for i, arrow in placed {
    expect (arrow.left.floor(), arrow.right.floor()) == (F64(arrow.flow.from), F64(arrow.flow.to))
    for other in placed[..i] {
      expect other.level != arrow.level or other.right < arrow.left or arrow.right < other.left
    }
  }
}

test "each move is on the arrow between its columns, and is in doubt just if it touches a tie" (
  drawn: List<(Column, List<(Day, Column)>)>,
  now: Day,
) {
  cases = drawn.map(((first, rest)) => drawn_case(first, rest))
  var moves = Map<(Int, Int), Int>(), doubted = Map<(Int, Int), Int>()
  for case in cases {
    for i, entered in case.visits {
      left = case.visits.get(i - 1) else continue
      if entered.from > now { continue }
      moves.increment((left.column, entered.column))
      if left.is_uncertain or entered.is_uncertain {
        doubted.increment((left.column, entered.column))
      }
    }
  }

  used = of(cases, official).filter(flow => flow.moves_by(now) > 0)
  expect Map.of(used, flow => ((flow.from, flow.to), flow.moves_by(now))) == moves
  for flow in used {
    expect flow.uncertain_by(now) == (doubted.get((flow.from, flow.to)) else 0)
  }
}
