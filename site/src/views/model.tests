// Pastes drawn logs into the page, and compares what it shows with a plain model of README.md's
// rules. No claim says what a view draws, so this is what ties the proved figures to the screen.
import test_tabs { BrowserTab, css, role }
import ./fixture {
  choose_group, closing_guess_notice, compare_by, figures, lanes, open_march, table_rows, use_menu,
}

with test_tabs

// The first three are the route. Provider gets merged into Carrier.
const statuses = ["Intake", "Carrier", "Decision", "Info", "Withdrawn", "Provider"]
const route = ["Intake", "Carrier", "Decision"]
const last_date = 31

type Status = Int where 0 <= it < statuses.size
type Wait = Int where 1 <= it <= 4
type FirstDate = Int where 1 <= it <= 3

// Each status comes some days after the one before, so there are no ties.
data Story { first: Status, rest: List<(Wait, Status)>, has_bad_row: Bool, date: FirstDate = 3 }
  where rest.size <= 7

type Stories = List<Story> where it.size <= 4

// A note is added on any date, to one of the cases or to a case N that has nothing else, and gets
// ignored. It moves no case, but can begin one.
type Date = Int where 1 <= it <= last_date
data Note { case: u8, date: Date }

data Stay { column: Text, days: Int, is_detour: Bool }
data Case { id: Text, stays: List<Stay>, outcome: Text, days_in_no_column: Int = 0 }

fn Story.events(self) -> List<(Int, Text)> {
  var events: List<(Int, Text)> = [(@date, statuses[@first])], date: Int = @date
  for (wait, status) in @rest {
    date += wait
    events.push((date, statuses[status]))
  }

  events
}

fn modeled(id: Str, events: [(Int, Text)], has_bad_row: Bool) -> Case {
  merged = events.map(((date, status)) => (date, status.replace("Provider", "Carrier")))
  arrivals = merged.chunks_by(event => event.1).map(run => run[0])
  (final_date, final_column) = merged[merged.size - 1]
  is_closed = final_column == "Decision" or final_column == "Withdrawn"
  var stays = List<Stay>(), furthest = -1
  for i, (date, column) in arrivals {
    left = arrivals.get(i + 1)?.0 else if is_closed { final_date } else { last_date }
    stop = route.find_where(name => name == column) else -1
    is_exit = column == "Withdrawn" and i == arrivals.size - 1
    stays.push(Stay { column, days: left - date, is_detour: stop <= furthest and not is_exit })
    furthest = max(furthest, stop)
  }

  outcome = if not is_closed { "Open" } else if has_bad_row { "Probably closed" } else { "Closed" }
  Case { id, stays, outcome }
}

fn Case.days(self) -> Int { @stays.sum(stay => stay.days) + @days_in_no_column }

fn Case.detour_days(self) -> Int { @stays.filter(stay => stay.is_detour).sum(stay => stay.days) }

fn Case.path(self) -> Text {
  if @stays.is_empty() { "Only ignored rows" } else { @stays.map(stay => stay.column).join(" → ") }
}

fn Case.row(self) -> Text {
  so_far = if @outcome == "Open" { " so far" } else { "" }
  "{@id} | {@path()} | {@outcome} | {@detour_days()} | {@days()}{so_far}"
}

fn Case.repeated_days(self) -> Int {
  if @stays.is_empty() { return 0 }
  moves = List.filled_by(@stays.size - 1, i => (@stays[i].column, @stays[i + 1].column))
  List
    .filled_by(moves.size, i => if moves[..i].has(moves[i]) { @stays[i + 1].days } else { 0 })
    .sum()
}

// The guess depends on the drawn cases, so this overrules it where it's wrong.
fn close_the_endings(tab: BrowserTab) {
  for column in ["Decision", "Withdrawn"] {
    if tab.texts(css(".lane.closing h3")).has(column) { continue }
    use_menu(tab, column, "Count cases here as closed")
  }
}

// The number beside each bar in the table of findings.
fn amounts(tab: BrowserTab) -> List<Int> {
  tab.texts(css("tbody .amount b")).map(text => text.to_int() else panic("{text} isn't whole"))
}

test "the figures, the columns and the tables agree with a plain model" (
  drawn: Stories,
  notes: List<Note>,
) {
  set_time_limit(120s)

  // The fixture adds case A, and the first story here brings in the statuses that A lacks.
  stories = [Story { first: 5, rest: [(1, 3), (2, 4)], has_bad_row: false }] + drawn
  var cases: List<Case> = [modeled("A", [(1, "Intake"), (2, "Carrier"), (31, "Decision")], false)]
  var rows = List<(Int, Text)>()
  for i, story in stories {
    cases.push(modeled("C{i}", story.events(), story.has_bad_row))
    for (date, status) in story.events() { rows.push((date, "C{i},{status},2026-03-{date}")) }
    if story.has_bad_row { rows.push((3, "C{i},Carrier,soon")) }
  }

  var first_notes = Map<Text, Int>()
  for note in notes {
    id = cases.get(note.case % (cases.size + 1))?.id else "N"
    rows.push((note.date, "{id},Note,2026-03-{note.date}"))
    first_notes[id] = min(first_notes.get(id) else last_date, note.date)
  }

  for i, story in stories {
    noted = first_notes.get("C{i}") else continue
    if noted < story.date { cases[i + 1].stays[0].days += story.date - noted }
  }

  if first_notes.get("N") is some(date) {
    cases.push(Case { id: "N", stays: [], outcome: "Open", days_in_no_column: last_date - date })
  }

  // The newest row comes first, so the cases' rows are mixed together.
  tab = open_march(rows.sorted().reversed().map(row => row.1).join("\n"))
  use_menu(tab, "Provider", "Merge into Carrier")
  if not notes.is_empty() {
    use_menu(tab, "Note", "Ignore this column")
    expect tab.texts(css(".ignored-bar span")) == ["Note: {notes.size.with_noun("row", "rows")}"]
  }

  expect tab.texts(css(".unplaced")).map(line => Text(line.cut_text("That's ").1 else ""))
    == cases
      .filter(case => case.stays.is_empty())
      .map(case => "{case.days().with_noun("day", "days")} in no column, which the total includes.")

  guessed = tab.texts(css(".lane.closing h3"))
  close_the_endings(tab)

  detour_days = cases.sum(case => case.detour_days())
  quick = cases.count(case => case.outcome == "Closed" and case.days() <= 14)
  expect figures(tab)[1..3] == ["{detour_days}", "{quick}"]
  expect tab.has_text(css(".figures"), "of {cases.sum(case => case.days())} days")
  expect amounts(tab).sum() == detour_days and amounts(tab) == amounts(tab).sorted().reversed()

  names = tab.texts(css(".lane h3"))
  stays = cases.flat_map(case => case.stays)
  endings = cases.filter_map(case => case.stays.last()?.column)
  expect names.sorted() == ["Carrier", "Decision", "Info", "Intake", "Withdrawn"]
  expect lanes(tab) == names.map(name => "{name} {endings.count(it => it == name)}").join(", ")
  expect closing_guess_notice(tab).sorted()
    == guessed
      .map(name => "{name}: {endings.count(it => it == name).with_noun("case", "cases")}")
      .sorted()
  expect tab.texts(css(".lane footer")) == names.map(name => {
    days = stays.filter(stay => stay.column == name).sum(stay => stay.days)
    "{days.with_noun("day", "days")} in all"
  })

  tab.click("Repeated handoffs")
  expect amounts(tab).sum() == cases.sum(case => case.repeated_days())

  tab.click("Paths")
  (paths, sizes) = (tab.texts(css("tbody .row-link")), amounts(tab))
  expect List.filled_by(paths.size, i => (paths[i], sizes[i])).sorted()
    == cases
      .group_by(case => case.path())
      .map((path, group) => (Text(path), Int(group.size)))
      .sorted()

  tab.click(role(:tab, "Cases"))
  expect table_rows(tab).sorted() == cases.map(case => case.row()).sorted()
}

const carriers = ["", "Vela", "Northline"]
const categories = ["", "Billing", "Outage"]

type Label = Int where 0 <= it <= 2
data Labeled { story: Story, carrier: Label, category: Label }
type LabeledStories = List<Labeled> where it.size <= 4

fn group_name(written: Str) -> Text {
  if written.is_empty() { "Not given" } else { written }
}

// The share that kept to the route, the detour days, the quick cases and the median.
fn modeled_figures(cases: [Case]) -> List<Text> {
  closed = cases.filter(case => case.outcome != "Open")
  kept = closed.count(case => case.path() == route.join(" → "))
  days = closed.map(case => case.days()).sorted()
  detour_days = "{cases.sum(case => case.detour_days())}"
  quick = "{closed.count(case => case.outcome == "Closed" and case.days() <= 14)}"
  if closed.is_empty() { return ["–", detour_days, quick, "–"] }
  twice = days[(days.size - 1) / 2] + days[days.size / 2]
  median = "{twice / 2}{if twice % 2 == 1 { ".5" } else { "" }}"
  ["{(kept * 200 + closed.size) / (closed.size * 2)}%", detour_days, quick, median]
}

test "within a category, each carrier's row and its figures agree with that model" (
  drawn: LabeledStories,
) {
  set_time_limit(120s)

  first = Story { first: 5, rest: [(1, 3), (2, 4)], has_bad_row: false }
  stories = [Labeled { story: first, carrier: 1, category: 1 }] + drawn
  var text = "", billing = Map<Text, List<Case>>()
  for i, it in stories {
    for (date, status) in it.story.events() {
      text.add("C{i},{status},2026-03-{date},{carriers[it.carrier]},{categories[it.category]}\n")
    }

    if it.story.has_bad_row { text.add("C{i},Carrier,soon,Orrin,Contract\n") }
    if it.category != 1 { continue }
    case = modeled("C{i}", it.story.events(), it.story.has_bad_row)
    billing.get_or_insert(group_name(carriers[it.carrier]), []).push(case)
  }

  tab = open_march(text)
  use_menu(tab, "Provider", "Merge into Carrier")
  close_the_endings(tab)
  choose_group(tab, "Field 5", "Billing")
  compare_by(tab, "Field 4")
  rows = table_rows(tab).map(row => row.split_text(" | ").map(cell => Text(cell)))
  expect rows.map(row => row[0]) == billing.keys().sorted_by(
    name => (-billing[name].sum(case => case.detour_days()), -billing[name].size, Text(name))
  )

  for row in rows {
    cases = billing[row[0]]
    expect row[1..3] == ["{cases.size}", "{cases.count(case => case.outcome == "Open")}"]
    expect [row[3], row[4], row[6], row[7]] == modeled_figures(cases)
    choose_group(tab, "Field 4", row[0])
    expect figures(tab)[..4] == modeled_figures(cases)
    tab.click("Detours")
    expect row[8] == (tab.texts(css("tbody .row-link")).first() else "–")
    tab.click(role(:tab, "Cases"))
    expect table_rows(tab).sorted() == cases.map(case => case.row()).sorted()
  }
}
