import unicode
import ../log/example_logs { daily_log, log_of, mixed_cases, plain_layout }
import ../log/sheet
import ./examples { names }
import ./study

test "columns come in the order that cases reach them, and closing ones last" {
  found = study.of(daily_log(mixed_cases), Setup {})
  expect names(found, [0, 1, 2, 3, 4, 5]) == "Intake>Carrier>Provider>Info>Withdrawn>Decision"
  expect names(found, found.process.closing) == "Withdrawn>Decision"
}

test "columns that always tie keep the order of the rows, until a route is drawn" {
  tied = log_of("1,Intake,2026-03-01\n1,Carrier,2026-03-01\n1,Info,2026-03-02")
  expect names(study.of(tied, Setup {}), [0, 1, 2]) == "Intake>Carrier>Info"
  expect names(study.of(tied, Setup { route: ["carrier", "intake"] }), [0, 1, 2])
    == "Carrier>Intake>Info"
}

test "a column where open cases pile up isn't taken to close them" {
  status =
    each("With carrier", "Awaiting decision", "Not resolved", "Unresolved", "READY_FOR_DECISION")
  expect study.of(daily_log(["Intake>{status}"]), Setup {}).journeys[0].outcome == :open
}

test "a word that turns a name around does so whatever mark or space is beside it" (mark: Char) {
  if unicode.is_letter(mark) or unicode.is_digit(mark) { return }
  word = each("pending", "Not", "AWAITING", "reopened")
  name = each("Decision {mark}{word}{mark}", "{word}{mark}final decision")
  rows = [sheet.Row { line: 1, cells: ["1", name, "2026-03-01"] }]
  whole = log.read(rows, plain_layout)
  expect study.of(whole, Setup {}).journeys[0].outcome == :open
}

test "a column that sounds final doesn't close, if cases mostly go on from it" {
  found = study.of(daily_log(["Decision>Closed", "Decision>Closed", "Decision"]), Setup {})
  expect names(found, found.process.closing) == "Closed"
}

const reasons = ["no", "not", "for", "to", "pending", "review", "partially", "upheld", "response"]
type Reason = Int where 0 <= it < reasons.size

test "a name that begins with Closed closes, whatever follows, if most cases stop there" (
  following: List<Reason>,
  goes_on: Bool,
) {
  first = each("Closed", "CLOSED", "[closed]")
  gap = each(" ", " - ", "_", ": ", "—", "\u{a0}")
  name = first + following.map(word => gap + reasons[word]).join("")
  found =
    study.of(daily_log(["Intake>{name}", if goes_on { "{name}>Intake" } else { name }]), Setup {})
  expect found.journeys[0].outcome == if goes_on { :open } else { :closed }
}

test "Closed has to be the whole first word for that" {
  status = each("Not closed", "To be closed", "Case closed - no response", "Closedown pending")
  expect study.of(daily_log(["Intake>{status}"]), Setup {}).journeys[0].outcome == :open
}

test "the supervisor's word on closing overrules the guess" {
  var setup = Setup {}
  setup.closes["cerrado"] = true
  setup.closes["decision"] = false
  found = study.of(daily_log(["Intake>Cerrado", "Intake>Decision"]), setup)
  expect found.journeys.map(journey => journey.outcome) == [:closed, :open]
}
