// Guesses which fields of a sheet hold the case number, the status and the time.
import random
import unicode
import ./date_order
import ./sheet { Layout, Row }
import ./spelling { bare_words }
import ./timestamps { is_time, time_in }
import ./variation

// What a field's cells look like is judged from this many rows, so that a guess stays quick while
// someone types.
pub const rows_to_guess_from = 200

const status_words = ["status", "stage", "state", "step", "activity", "event"]
const old_words = ["old", "previous", "prior", "from"]
const case_words = ["case", "complaint", "ticket", "ref", "number", "id"]

// A header that's made of these alone names the case itself, and not some fact about it.
const number_words = ["case", "complaint", "ticket", "reference", "ref", "id", "no", "number"]

// Returns none if the rows have fewer than three cells.
pub fn layout_of(rows: [Row]) -> Layout? {
  sample = rows.first_items(rows_to_guess_from)
  top = try sample.first()
  var unused = List.filled_by(sheet.width(sample), field => field)
  time = try unused.max_by(field => times_in(sample, field))
  unused.retain(field => field != time and not holds_clocks(sample, time, field))

  // A row whose time is mistyped mustn't pass for a header, or it wouldn't be listed as left out.
  numbered = try most_numbered(sample, unused)
  has_header =
    not is_time(top.cell(time)) and not is_case_in(rows, top.cell(numbered), numbered, time)
  header = if has_header { top } else { Row { line: 0, cells: [] } }

  // Exports that are pasted together have the header more than once.
  body = rows.filter(row => row.cells != header.cells)

  // A date that never changes within a case isn't the time of its events, if another does change.
  // To tell which do, the cases have to be found without any of them.
  dated = unused.filter(field => holds_times(body, field))
  undated = unused.filter(
    field => not dated.any(date => field == date or holds_clocks(sample, date, field))
  )
  if not dated.is_empty()
      and likeliest_case(header, sample, body, undated) is some(case)
      and not variation.changes(body, case, time, time_in)
      and changing_time(sample, body, case, dated) is some(changing)
      and likeliest_status(header, body, case, undated) is some(status) {
    return with_time(Layout { case, status, time: changing, has_header }, changing, rows)
  }

  case = try likeliest_case(header, sample, body, unused)
  status = try likeliest_status(header, body, case, unused)
  with_time(Layout { case, status, time, has_header }, time, rows)
}

fn likeliest_case(header: Row, sample: [Row], body: [Row], fields: [Int]) -> Int? {
  named_status = fields_named(header, fields, status_words).first()
  left = fields.filter(field => field != named_status)
  named = fields_named(header, left, case_words)

  // A plain header isn't enough, since "ID" or "No" may only number the rows.
  plain = (named + left.filter(field => not named.has(field))).first_where(
    field => has_only(number_words, header.cell(field)) and variation.repeats(body, field)
  )
  plain else named.first() else try most_numbered(sample, left)
}

fn changing_time(sample: [Row], body: [Row], case: Int, dated: [Int]) -> Int? {
  dated
    .filter(field => variation.changes(body, case, field, time_in))
    .max_by(field => times_in(sample, field))
}

fn likeliest_status(header: Row, body: [Row], case: Int, fields: [Int]) -> Int? {
  left = fields.filter(field => field != case)
  named =
    fields_named(header, left, status_words).sorted_by(field => is_old_status(header.cell(field)))
  if named.size < 2 { return named.first() else try left.first() }

  // A field such as "Status date" changes within cases too, but that doesn't make it the status.
  named.first_where(
    field => not holds_times(body, field)
      and variation.changes(body, case, field, name => some(spelling.key_of(name)))
  ) else named[0]
}

// The word has to be whole, as it is in "OldStatus", and isn't in "Hold status".
fn is_old_status(name: Str) -> Bool {
  var rest = name.lower_ascii()
  for word in status_words { rest = rest.replace(word, " ") }
  bare_words(rest).any(word => old_words.has(word))
}

// Takes the time from another field, which may have its own clock beside it and its own order.
pub fn with_time(layout: Layout, time: Int, rows: [Row]) -> Layout {
  sample = rows.first_items(rows_to_guess_from)

  // Another date may have a clock too, so this takes the nearest, and prefers the one that follows.
  clock = List
    .filled_by(sheet.width(sample), field => field)
    .filter(field => holds_clocks(sample, time, field))
    .min_by(field => ((field - time).abs(), field < time))
  timed = Layout { ..layout, time, clock }
  Layout { ..timed, date_order: date_order.likelier(rows, timed) }
}

// Counts the times, and then the different ones, since an event's time varies more than a date
// that belongs to the whole case.
fn times_in(rows: [Row], field: Int) -> (Int, Int) {
  found = rows.map(row => row.cell(field)).filter(cell => is_time(cell))
  (found.size, Set.of(found).size)
}

// Whether most of the field's cells are times. That's slow to count in a long log, where rows that
// are drawn from all over it usually leave no doubt.
fn holds_times(body: [Row], field: Int) -> Bool {
  if body.size > rows_to_guess_from {
    var rng = random.new(1)
    drawn = List.filled_by(rows_to_guess_from, _ => body[rng.below(body.size)].cell(field))
    found = drawn.count(cell => is_time(cell))
    if found * 4 < drawn.size { return false }
    if found * 4 > drawn.size * 3 { return true }
  }

  body.count(row => is_time(row.cell(field))) * 2 > body.size
}

fn holds_clocks(rows: [Row], time: Int, field: Int) -> Bool {
  fitting = rows.count(row => row.cell(field).has(':') and is_time(row.joined(time, field)))
  fitting * 2 >= rows.size
}

fn most_numbered(rows: [Row], fields: [Int]) -> Int? {
  fields.max_by(field => (rows.count(row => has_digit(row.cell(field))), -field))
}

// Whether some row with a time has this case number, in any capitals.
fn is_case_in(rows: [Row], id: Str, case: Int, time: Int) -> Bool {
  not id.is_empty()
    and rows.any(row => unicode.equals_no_case(row.cell(case), id) and is_time(row.cell(time)))
}

// The fields whose headers contain one of the words. Earlier words are better evidence than later
// ones, so their fields come first.
fn fields_named(header: Row, fields: [Int], words: [Str]) -> List<Int> {
  fields
    .filter_map(field => {
      name = header.cell(field).lower_ascii()
      (try words.find_where(word => name.contains(word)), field)
    })
    .sorted()
    .map(found => found.1)
}

// The words may be run together, as in "CaseID". Of two that begin alike, the longer comes first.
fn has_only(words: [Str], name: Str) -> Bool {
  letters = bare_words(name).join("")
  var rest = letters[..]
  while words.first_where(word => rest.starts_with(word)) is some(word) { rest = rest[word.size..] }
  rest.is_empty() and not letters.is_empty()
}

fn has_digit(text: Str) -> Bool { text.bytes.any(byte => byte.is_digit()) }
