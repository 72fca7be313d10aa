import ../log/example_logs { log_of }
import ../log/timestamps { day }
import ./setup { Setup }

// None of these sounds final, and only the first is on the route.
const statuses = ["carrier", "not upheld", "cerrada", "info"]
type Status = Int where 0 <= it < statuses.size
type Story = List<Status> where 1 <= it.size <= 5
type Stories = List<Story> where it.size <= 5

test "every column off the route that holds most of its cases is named, unless she has set it" (
  drawn: Stories,
  answer: (Status, Bool)?,
) {
  var rows = "A,intake,2026-03-01\nA,carrier,2026-03-02\nA,decision,2026-03-31\n"
  var reached = Map<Status, Int>(), stays = Map<Status, List<Int>>()
  for case, repeating in drawn {
    story = repeating.chunks_by(status => status).map(run => run[0])

    // The last stays are 1, 2, 4, 8 and 16 days long, so no two columns have the same days.
    last_stay = 1 << case
    for i, status in story {
      rows.add("{case},{statuses[status]},2026-03-{32 - last_stay - story.size + i}\n")
    }

    for status in Set.of(story) { reached.increment(status) }
    stays.get_or_insert(story[story.size - 1], []).push(last_stay)
  }

  var decisions = Setup { route: ["intake", "carrier", "decision"] }
  if answer is some((status, closes)) { decisions.closes[statuses[status]] = closes }
  expected = stays.keys()
    .filter(
      status => status > 0 and status != answer?.0 and stays[status].size * 2 > reached[status]
    )
    .sorted_by(status => -stays[status].sum())
    .map(status => (Text(statuses[status]), Int(stays[status].size), stays[status].sum() * day))

  found = study.of(log_of(rows), decisions)
  expect find(found).map(it => (found.name(it.column), it.cases, it.time)) == expected
}
