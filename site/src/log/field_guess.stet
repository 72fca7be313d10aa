// Guesses which fields of a sheet hold the case number, the status and the time. README.md gives a
// rule for each, and they're `likeliest_case`, `likeliest_status` and `likeliest_time` here.
import random
import unicode
import ./date_order
import ./sheet { Layout, Row }
import ./spelling { bare_words }
import ./timestamps { is_time, time_in }
import ./variation

// What a field's cells look like is judged from this many rows, so that a guess stays quick while
// someone types.
pub const rows_to_guess_from = 200

const status_words = ["status", "stage", "state", "step", "activity", "event"]
const old_words = ["old", "previous", "prior", "from"]
const case_words = ["case", "complaint", "ticket", "ref", "number", "id"]

// A header that's made of these alone names the case itself, and not some fact about it.
const number_words = ["case", "complaint", "ticket", "reference", "ref", "id", "no", "number"]

// `header` has no cells if the log has none. `sample` is the first rows, and `body` is all of them
// but the header.
data Clues { header: Row, sample: [Row], body: List<Row>, repeating: Map<Int, Bool> = Map() }

// This can take the whole log to find out, and the guess at the time asks too.
fn Clues.repeats(edit self, field: Int) -> Bool {
  @repeating.get_or_insert_by(field, () => variation.repeats(@body, field))
}

// Returns none if the rows have fewer than three cells.
pub fn layout_of(rows: [Row]) -> Layout? {
  sample = rows.first_items(rows_to_guess_from)
  by_times = fields_by_times(sample)
  fullest = try by_times.first()
  header = header_of(rows, sample, fullest)

  // Exports that are pasted together have the header more than once.
  var clues = Clues { header, sample, body: rows.filter(row => row.cells != header.cells) }

  dates = clues.dates_among(by_times)
  time = clues.likeliest_time(dates)

  // A date only goes ahead of the fullest one by changing within cases that were found without any
  // date. So then the other dates are out of the running, or the cases might turn out otherwise.
  left = fields_besides(if time == fullest { dates[..1] } else { dates }, sample)
  case = try clues.likeliest_case(left)
  status = try clues.likeliest_status(case, left)
  with_time(Layout { case, status, time, has_header: not header.cells.is_empty() }, time, rows)
}

// A plainly headed field whose values repeat goes first, then one whose header has a word for a
// case, and then the one with the most digits.
fn Clues.likeliest_case(edit self, fields: [Int]) -> Int? {
  named_status = fields_named(@header, fields, status_words).first()
  left = fields.filter(field => field != named_status)
  named = fields_named(@header, left, case_words)

  // A plain header isn't enough, since "ID" or "No" may only number the rows.
  plain = (named + left.filter(field => not named.has(field))).first_where(
    field => has_only(number_words, @header.cell(field)) and @repeats(field)
  )
  plain else named.first() else try most_numbered(@sample, left)
}

// A date that changes within a case goes ahead of one that never does, and otherwise `dates` is in
// order.
fn Clues.likeliest_time(edit self, dates: [Int]) -> Int {
  if dates.size == 1 { return dates[0] }

  // To tell which change, the cases have to be found without any of them, and leave a status.
  undated = fields_besides(dates, @sample)
  if undated.size < 2 { return dates[0] }
  case = @likeliest_case(undated) else panic("only one of those fields is set aside for the status")
  dates.first_where(field => variation.changes(@body, case, field, time_in)) else dates[0]
}

// Among the fields whose headers suggest a status, one that changes within a case goes first, and
// an old status last. With no such header, it's the first field that's left.
fn Clues.likeliest_status(self, case: Int, fields: [Int]) -> Int? {
  left = fields.filter(field => field != case)
  named =
    fields_named(@header, left, status_words).sorted_by(field => is_old_status(@header.cell(field)))
  if named.size < 2 { return named.first() else try left.first() }

  // A field such as "Status date" changes within cases too, but that doesn't make it the status.
  named.first_where(
    field => not holds_times(@body, field)
      and variation.changes(@body, case, field, name => some(spelling.key_of(name)))
  ) else named[0]
}

// Takes the time from another field, which may have its own clock beside it and its own order.
pub fn with_time(layout: Layout, time: Int, rows: [Row]) -> Layout {
  sample = rows.first_items(rows_to_guess_from)

  // Another date may have a clock too, so this takes the nearest, and prefers the one that follows.
  clock = all_fields(sample)
    .filter(field => holds_clocks(sample, time, field))
    .min_by(field => ((field - time).abs(), field < time))
  timed = Layout { ..layout, time, clock }
  Layout { ..timed, date_order: date_order.likelier(rows, timed) }
}

// It has no cells if the first row is no header. A row whose time is mistyped mustn't pass for one,
// or it wouldn't be listed as left out.
fn header_of(rows: [Row], sample: [Row], time: Int) -> Row {
  top = rows[0]
  is_event = is_time(top.cell(time))
    or (most_numbered(sample, fields_besides([time], sample)) is some(case)
      and is_case_in(rows, top.cell(case), case, time))
  if is_event { Row { line: 0, cells: [] } } else { top }
}

fn all_fields(rows: [Row]) -> List<Int> { List.filled_by(sheet.width(rows), field => field) }

// The fields that hold none of these dates, and no time of day for one.
fn fields_besides(dates: [Int], sample: [Row]) -> List<Int> {
  all_fields(sample)
    .filter(field => not dates.any(date => field == date or holds_clocks(sample, date, field)))
}

// The field with the most times comes first, and then the one with the most different times, since
// an event's time varies more than a date that belongs to the whole case.
fn fields_by_times(sample: [Row]) -> List<Int> {
  all_fields(sample).sorted_by(field => {
    found = sample.map(row => row.cell(field)).filter(cell => is_time(cell))
    (-found.size, -Set.of(found).size)
  })
}

// The first of these fields, and each other that mostly holds times and isn't its time of day.
fn Clues.dates_among(self, fields: [Int]) -> List<Int> {
  fullest = fields[0]
  fields.filter(
    field => field == fullest
      or (not holds_clocks(@sample, fullest, field) and holds_times(@body, field))
  )
}

// The word has to be whole, as it is in "OldStatus", and isn't in "Hold status".
fn is_old_status(name: Str) -> Bool {
  var rest = name.lower_ascii()
  for word in status_words { rest = rest.replace(word, " ") }
  bare_words(rest).any(word => old_words.has(word))
}

// Whether most of the field's cells are times. That's slow to count in a long log, where rows that
// are drawn from all over it usually leave no doubt.
fn holds_times(body: [Row], field: Int) -> Bool {
  if body.size > rows_to_guess_from {
    var rng = random.new(1)
    drawn = List.filled_by(rows_to_guess_from, _ => body[rng.below(body.size)].cell(field))
    found = drawn.count(cell => is_time(cell))
    if found * 4 < drawn.size { return false }
    if found * 4 > drawn.size * 3 { return true }
  }

  body.count(row => is_time(row.cell(field))) * 2 > body.size
}

fn holds_clocks(rows: [Row], time: Int, field: Int) -> Bool {
  fitting = rows.count(row => row.cell(field).has(':') and is_time(row.joined(time, field)))
  fitting * 2 >= rows.size
}

fn most_numbered(rows: [Row], fields: [Int]) -> Int? {
  fields.max_by(field => (rows.count(row => has_digit(row.cell(field))), -field))
}

// Whether some row with a time has this case number, in any capitals.
fn is_case_in(rows: [Row], id: Str, case: Int, time: Int) -> Bool {
  not id.is_empty()
    and rows.any(row => unicode.equals_no_case(row.cell(case), id) and is_time(row.cell(time)))
}

// The fields whose headers contain one of the words. Earlier words are better evidence than later
// ones, so their fields come first.
fn fields_named(header: Row, fields: [Int], words: [Str]) -> List<Int> {
  fields
    .filter_map(field => {
      name = header.cell(field).lower_ascii()
      (try words.find_where(word => name.contains(word)), field)
    })
    .sorted()
    .map(found => found.1)
}

// The words may be run together, as in "CaseID". Of two that begin alike, the longer comes first.
fn has_only(words: [Str], name: Str) -> Bool {
  letters = bare_words(name).join("")
  var rest = letters[..]
  while words.first_where(word => rest.starts_with(word)) is some(word) { rest = rest[word.size..] }
  rest.is_empty() and not letters.is_empty()
}

fn has_digit(text: Str) -> Bool { text.bytes.any(byte => byte.is_digit()) }
