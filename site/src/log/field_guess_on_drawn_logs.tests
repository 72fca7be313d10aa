// Writes logs whose case number, status and time are known, among fields that look like them, and
// expects the guess to find those however the fields and the rows are arranged.
import ./field_guess
import ./sheet { Row }

const steps = ["Intake", "Sent", "Decision"]

// In a long log that's listed by step, no case comes twice in the first 200 rows.
data Shape { is_long: Bool, is_by_step: Bool, is_newest_first: Bool, places: [u8; 7] }

// A field's header, and then its cell in each row.
fn Shape.field(self, header: Str, cell: fn(Int, Int) -> Text) -> List<Text> {
  cases = if @is_long { 210 } else { 4 }
  var cells = List.filled_by(cases * 3, row => if @is_by_step {
    cell(row % cases, row / cases)
  } else {
    cell(row / 3, row % 3)
  })

  if @is_newest_first { cells.reverse() }
  cells.insert(0, header)
  cells
}

fn Shape.statuses(self, header: Str) -> List<Text> { @field(header, (_, step) => steps[step]) }

fn Shape.times(self, header: Str) -> List<Text> {
  @field(header, (case, step) => "2026-0{step + 1}-{case % 28 + 1} 09:00")
}

// The headers of the fields that are taken for the case number, the status and the time.
fn Shape.guessed(self, fields: [List<Text>]) -> List<Text> {
  order = List.filled_by(fields.size, i => i).sorted_by(i => @places[i])
  rows = List.filled_by(fields[0].size, i => Row {
    line: i + 1,
    cells: order.map(field => fields[field][i]),
  })

  layout = field_guess.layout_of(rows) else panic("there are three fields")
  [layout.case, layout.status, layout.time].map(field => rows[0].cells[field])
}

const number_words = ["case", "Complaint", "TICKET", "Reference", "rEf", "ID", "No", "number"]
const marks = [" ", "_", ". ", "", " # ", "/", "\u{a0}"]

const other_facts = [
  "Case officer", "Complaint type", "Provider", "Phone number", "Ticket queue", "Referred by",
  "Notes", "Case 2",
]

type NumberWord = Int where 0 <= it < number_words.size
type Mark = Int where 0 <= it < marks.size
type OtherFact = Int where 0 <= it < other_facts.size

test "a case number that's plainly headed is found among facts about the case, and a row's ID" (
  shape: Shape,
  words: (NumberWord, NumberWord?),
  mark: Mark,
  facts: (OtherFact, OtherFact),
) {
  header = number_words[words.0] + (words.1.map(it => marks[mark] + number_words[it]) else ".")
  guessed = shape.guessed([
    shape.field(other_facts[facts.0], (case, _) => "Desk {case % 2}"),
    shape.field(other_facts[facts.1], (_, _) => "Vela"),
    shape.field("Case ID:", (case, step) => if step == 0 { "" } else { "{case * 3 + step}" }),
    shape.field(header, (case, step) => "{["tc", "Tc", "TC"][step]}-{case}"),
    shape.statuses("Status"),
    shape.times("Time"),
  ])
  expect guessed == [header, "Status", "Time"]
}

const number_headers = ["Case", "Claim", "Case key"]
const time_headers = ["Time", "Status date", "Case updated"]

type Header = Int where 0 <= it <= 2

// How a date that belongs to the whole case is written in its last row.
type Restated = alike | blank | unreadable | in_words

test "the time of each step is found among a case's own dates, and one that's mostly blank" (
  shape: Shape,
  headers: (Header, Header),
  restated: Restated,
  has_gaps: Bool,
) {
  (number, time) = (number_headers[headers.0], time_headers[headers.1])
  guessed = shape.guessed([
    shape.field(number, (case, step) => "{["tc", "Tc", "TC"][step]}-{case}"),
    shape.statuses("Status"),
    shape.field(time, (case, step) => {
      if has_gaps and step == 0 { "" } else { "2026-0{step + 3}-01" }
    }),
    shape.field("Received", (case, step) => match (step, restated) {
      (2, :blank) => ""
      (2, :unreadable) => "see above"
      (2, :in_words) => "{case % 28 + 1} Jan 2026"
      else => "2026-01-{case % 28 + 1}"
    }),
    shape.field("Due", (case, _) => "2026-06-{case % 28 + 1} 17:00"),
    shape.field("Chased", (case, step) => if case % 5 < 3 { "" } else { "2026-0{step + 3}-02" }),
  ])
  expect guessed == [number, "Status", time]
}

const new_statuses = ["New status", "To stage", "Step", "Activity", "Hold state", "Priority event"]
const old_statuses = ["Old status", "PREVIOUS_STAGE", "Prior state", "Status (from)", "OldStatus"]
const fixed_statuses = ["Current status", "Status", "State", "Final stage"]

type NewStatus = Int where 0 <= it < new_statuses.size
type OldStatus = Int where 0 <= it < old_statuses.size
type FixedStatus = Int where 0 <= it < fixed_statuses.size

test "the status that a row enters is found among the one before, a case's own, and their dates" (
  shape: Shape,
  headers: (NewStatus, OldStatus, FixedStatus),
) {
  status = new_statuses[headers.0]
  guessed = shape.guessed([
    shape.field("Case", (case, _) => "{case}"),
    shape.field(
      fixed_statuses[headers.2],
      (case, step) => ["Closed {case}", "", "CLOSED  {case}"][step],
    ),
    shape.field(old_statuses[headers.1], (_, step) => if step == 0 {
      "New"
    } else {
      steps[step - 1]
    }),
    shape.field("Status due", (_, step) => "2026-06-0{step + 1}"),
    shape.statuses(status),
    shape.times("Time"),
  ])
  expect guessed == ["Case", status, "Time"]
}
