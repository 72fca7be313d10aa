// Splits pasted text into rows of cells, and says which cells hold the case, the status and the
// time.
import csv
import json { Json }
import ./spelling { with_plain_spaces }
import ./timestamps { DateOrder }

pub data Row { line: Int, cells: List<Text> }

pub fn Row.cell(self, field: Int) -> Text { with_plain_spaces(@cells.get(field) else "").trim() }

// Says where each fact is in a row, counting its cells from 0.
pub data Layout {
  case: Int,
  status: Int,
  time: Int,
  // Some logs keep the time of day in a cell of its own.
  clock: Int? = none,
  has_header: Bool,
  date_order: DateOrder = :day_first,
  // Whether TC-1 and tc-1 are one case. Some systems tell them apart.
  ignores_capitals: Bool = true,
}

pub Layout is Json

pub fn Layout.uses(self, field: Int) -> Bool {
  field == @case or field == @status or field == @time or field == @clock
}

pub fn Layout.time_text(self, row: Row) -> Text {
  if @clock is some(clock) { row.joined(@time, clock) } else { row.cell(@time) }
}

pub fn Row.joined(self, date: Int, clock: Int) -> Text {
  "{timestamps.without_midnight(@cell(date))} {@cell(clock)}"
}

pub fn Layout.body(self, rows: [Row]) -> [Row] {
  if @has_header and not rows.is_empty() { rows[1..] } else { rows }
}

// Returns the rows that aren't blank.
pub fn split(text: Str) -> List<Row> {
  separator = csv.guess_separator(text)
  leniency = csv.Leniency { quotes: :allow_stray, trim_around_quotes: true }
  repaired = csv.repair(text, separator, leniency: leniency)
  var reader = csv.reader(repaired, separator), rows = List<Row>()
  while reader.next() {
    if reader.row.all(cell => cell.is_blank()) { continue }
    rows.push(Row { line: reader.line, cells: reader.row })
  }

  rows
}

// Two stray quotes, such as ditto marks, make one cell of all the lines between them. That's valid
// CSV, so this can only find the lines inside a cell that would have a time if they were rows.
pub fn quoted_rows(text: Str, rows: [Row], layout: Layout) -> List<Int> {
  separator = csv.guess_separator(text)
  starts = Set.of(rows.map(row => row.line))
  var found = List<Int>()
  for i, written in text.lines() {
    if starts.has(i + 1) { continue }
    row = Row { line: i + 1, cells: written.split(separator).map(cell => Text(cell)) }
    if timestamps.is_time(layout.time_text(row)) { found.push(row.line) }
  }

  found
}

pub fn width(rows: [Row]) -> Int { rows.map(row => row.cells.size).max() else 0 }
