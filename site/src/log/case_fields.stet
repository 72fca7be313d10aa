// What else a log says about each case, such as its carrier or the month in which it was opened.
import time
import ./log { Case, Entry, Log }
import ./sheet { Layout, Row }
import ./spelling

const days_in_400_years = 146_097

// All the spellings of a value are `given` as the first of them.
pub type Value = not_given | given(Text) | month(year: Int, month: time.Month)

// A log's own "Not given" is put in quotes, so that it can be told from the cases with no value.
pub fn Value.name(self) -> Text {
  match self {
    :not_given => "Not given"
    :given(text) => if text.equals_no_case_ascii("Not given") { "“{text}”" } else { text }
    :month(year, month) => "{time.month_names[month - 1]} {year}"
  }
}

// `values` is in the order of the log's cases, and `mixed` has the positions of those whose rows
// had several values.
pub data Field { name: Text, values: List<Value>, mixed: Set<Int> = Set() }

// The fields that the board isn't built from. `found` is the log that was read from these rows.
pub fn others(found: Log, rows: [Row], layout: Layout) -> List<Field> {
  left_out = Set.of(found.skipped.map(row => row.line))
  List
    .filled_by(sheet.width(rows), number => number)
    .filter(number => not layout.uses(number))
    .map(number => {
      by_line = values_by_line(layout.body(rows), left_out, number)
      field_of(name_of(number, rows, layout), found.cases, by_line)
    })
}

fn name_of(number: Int, rows: [Row], layout: Layout) -> Text {
  written = if layout.has_header and rows.first() is some(header) {
    header.cell(number)
  } else {
    ""
  }

  if written.is_empty() { "Field {number + 1}" } else { written }
}

// Has each row that's read and isn't blank in this field.
fn values_by_line(rows: [Row], left_out: Set<Int>, number: Int) -> Map<Int, Text> {
  var first_spellings = Map<Text, Text>(), by_line = Map<Int, Text>()

  // Most cells repeat an earlier one, and it's slow to find their keys again.
  var known = Map<Text, Text>()
  for row in rows {
    if left_out.has(row.line) { continue }
    written = row.cells.get(number) else continue
    value = known.get_or_insert_by(written, () => {
      cell = row.cell(number)
      if cell.is_empty() { "" } else { first_spellings.get_or_insert(spelling.key_of(cell), cell) }
    })

    if not value.is_empty() { by_line[row.line] = value }
  }

  by_line
}

fn field_of(name: Str, cases: [Case], by_line: Map<Int, Text>) -> Field {
  claim result.values == cases.map(case => latest_value(case.entries, by_line))

  // A case is mixed just when two of its rows disagree.
  claim every i, case in cases {
    result.mixed.has(i) == any a in case.entries {
      any b in case.entries {
        by_line.has(a.line) and by_line.has(b.line) and by_line[a.line] != by_line[b.line]
      }
    }
  }

  values = cases.map(case => latest_value(case.entries, by_line))
  mixed = List
    .filled_by(cases.size, case => case)
    .filter(
      case => cases[case].entries.any(
        entry => by_line.get(entry.line) is some(text) and values[case] != :given(text)
      )
    )
  Field { name, values, mixed: Set.of(mixed) }
}

// An entry with only a date is already at the start of its day.
fn latest_value(entries: [Entry], by_line: Map<Int, Text>) -> Value {
  claim (result == :not_given) == every entry in entries { not by_line.has(entry.line) }
  claim result == :not_given or any last in entries {
    by_line.get(last.line) is some(text) and result == :given(text) and every other in entries {
      not by_line.has(other.line)
        or other.at < last.at
        or (other.at == last.at and other.line <= last.line)
    }
  }

  latest = entries.filter(entry => by_line.has(entry.line)).max_by(entry => (entry.at, entry.line))
    else return :not_given
  :given(by_line[latest.line])
}

pub fn month_opened(found: Log) -> Field {
  values = found.cases.map(case => {
    first = case.entries.map(entry => entry.at).min() else panic("a case has an entry")
    month_of(case.date_of(first))
  })

  Field { name: "Month opened", values }
}

// An offset can take a date back before the year 0, which no Date has. So this finds the same day
// in another round of the calendar, which repeats every 400 years.
fn month_of(date: Int) -> Value {
  same_day = time.Date.from_day_number(date.floor_mod(days_in_400_years))
  :month(same_day.year + 400 * date.floor_div(days_in_400_years), same_day.month)
}
