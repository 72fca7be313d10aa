// Gathers a sheet's rows into cases. A row that can't be used is listed, and never just dropped.
import ./case_numbers { are_one_case }
import ./sheet { Layout, Row }
import ./spelling
import ./timestamps { Offset, Stamp, Time, date_in, day }

part proofs/log

// More than this is almost surely a field of notes or names, and wouldn't make a readable board.
pub const max_statuses = 80

pub data Status { key key: Text, name: Text }

// `status` is a position in the log's statuses. `written` is the row's own time, from which `at`
// can be found again in another offset.
pub data Entry { at: Time, has_clock: Bool, status: Int, line: Int, written: Stamp }

pub data IgnoredRow { at: Time, line: Int, status_name: Text }

// `offset` says when the case's days begin, and an entry without a clock is at the start of its
// day. `entries` has the rows that count, which in a Log is all of them. An ignored row matters
// only because it can begin its case, so the case has just the first.
pub data Case {
  id: Text,
  entries: List<Entry>,
  first_ignored: IgnoredRow? = none,
  offset: Offset,
  has_skipped_rows: Bool,
} where entries.all(entry => entry.has_clock or timestamps.is_start_of_day(entry.at, offset))

pub fn Case.date_of(self, at: Time) -> Int { date_in(@offset, at) }

pub type Fault = no_case | no_status | bad_time(Text)

// `case` is empty if the row has no case number.
pub data SkippedRow { key line: Int, case: Text, fault: Fault }

// `start` and `end` are the earliest and the latest time of any entry.
pub type Log {
  pub readonly statuses: List<Status>,
  pub readonly cases: List<Case>,
  pub readonly skipped: List<SkippedRow>,
  pub readonly start: Time,
  pub readonly end: Time,
}
  // No case and no status is listed twice.
  claim every j in 0..@cases.size {
    every i in 0..j { @cases[i].id != @cases[j].id }
  }
  claim every j in 0..@statuses.size {
    every i in 0..j { @statuses[i].key != @statuses[j].key }
  }
  // A case is marked just when one of its own rows was left out.
  claim every case in @cases {
    case.has_skipped_rows == any row in @skipped { row.case == case.id }
  }
  claim every case in @cases {
    every entry in case.entries { 0 <= entry.status < @statuses.size }
  }
  claim every case in @cases { case.entries.size > 0 and is_dated_by_its_entries(case) }
  claim every case in @cases { case.first_ignored is none }
  claim is_span(@start, @end, @cases)
  // The cases' days can be added up, even if each lasts as long as the log.
  claim @cases.size * (@end - @start) <= Int.max_value()

pub type Unusable = no_events | too_many_statuses(Int) | too_long

data Record { id: Text, status: Status, stamp: Stamp, line: Int }
type Reading = used(Record) | left_out(SkippedRow)

fn Reading.record(self) -> Record? {
  if self is :used(record) { record } else { none }
}

fn Reading.skipped(self) -> SkippedRow? {
  if self is :left_out(row) { row } else { none }
}

pub fn read(rows: [Row], layout: Layout) -> Log {
  // Each row below the header is either an entry of its own case, or is listed as left out.
  claim if succeeds { is_gathered(result, readings_of(rows, layout)) }
  claim if succeeds {
    result.cases.sum(case => case.entries.size) + result.skipped.size
      == rows.size - if layout.has_header { 1 } else { 0 }
  }

  // So each row that's read is in the one case with its number, however that's spelled.
  claim if succeeds { has_one_case_each(result, layout.body(rows), layout) }

  // A log is refused only for the reason that's given.
  spec used = readings_of(rows, layout).filter_map(it => it.record())
  claim if fails :no_events { used.is_empty() }
  claim if fails :too_many_statuses(count) { count > max_statuses and count == names_in(used).size }
  claim if fails :too_long { used.size > 29_000 }

  readings = readings_of(rows, layout)
  records = readings.filter_map(it => it.record())
  skipped = readings.filter_map(it => it.skipped())
  prove every n in 0..=readings.size {
    readings[..n].filter_map(it => it.record()).size
        + readings[..n].filter_map(it => it.skipped()).size
      == n
  }

  names = names_in(records)
  if names.size > max_statuses { fail Unusable.too_many_statuses(names.size) }

  statuses = names.map((key, name) => Status { key, name })
  prove statuses.map(it => it.key) == names.keys()
  cases = cases_of(records, skipped, names)
  (start, end) = span_of(cases) else fail Unusable.no_events
  if is_too_long(cases.size, Int(end) - start) { fail Unusable.too_long }
  log = Log { statuses, cases, skipped, start, end }
  proof gathering_keeps_rows(log, readings, layout.body(rows), layout)
  log
}

// It takes both a great many cases and a date such as 9999-12-31.
fn is_too_long(cases: Size, span: Int) -> Bool {
  proved require 0 <= span <= 10_000 * 366 * day

  claim result == (cases * span > Int.max_value())
  claim if result { cases > 29_000 }

  span.checked_mul(cases) is none
}

fn readings_of(rows: [Row], layout: Layout) -> List<Reading> {
  spec header = if layout.has_header { min(1, rows.size) } else { 0 }
  claim result.size == rows.size - header
  claim every i, reading in result {
    reading == read_row(rows[header + i], case_numbers.of(rows[header..], layout)[i], layout)
  }

  claim are_numbered_right(result, layout.body(rows), layout)

  body = layout.body(rows)
  numbers = case_numbers.of(body, layout)
  List.filled_by(body.size, i => read_row(body[i], numbers[i], layout))
}

spec fn is_readable(row: Row, layout: Layout) -> Bool {
  row.cell(layout.case) != ""
    and row.cell(layout.status) != ""
    and timestamps.parse(layout.time_text(row), layout.date_order) is not none
}

// `id` is the number of the row's case, which may be in other capitals than the row's own.
fn read_row(row: Row, id: Str, layout: Layout) -> Reading {
  // A row is used if it has a case number, a status and a time. Either way, it keeps its own facts.
  claim (result is :used(_)) == is_readable(row, layout)
  claim if result is :used(it) {
    it.line == row.line
      and it.id == id
      and it.status.name == row.cell(layout.status)
      and timestamps.parse(layout.time_text(row), layout.date_order) == it.stamp
  }

  claim if result is :left_out(it) { it.line == row.line and it.case == id }

  (status, time) = (row.cell(layout.status), layout.time_text(row))
  if row.cell(layout.case).is_empty() {
    return :left_out(SkippedRow { line: row.line, case: id, fault: :no_case })
  }

  if status.is_empty() {
    return :left_out(SkippedRow { line: row.line, case: id, fault: :no_status })
  }

  stamp = timestamps.parse(time, layout.date_order)
    else return :left_out(SkippedRow { line: row.line, case: id, fault: :bad_time(time.trim()) })
  key = spelling.key_of(status)
  :used(Record { id, status: Status { key, name: status }, stamp, line: row.line })
}

spec fn has_one_case_each(log: Log, rows: [Row], layout: Layout) -> Bool {
  (every row in rows {
    if is_readable(row, layout) {
      any case in log.cases {
        are_one_case(case.id, row.cell(layout.case), layout)
          and any entry in case.entries { entry.line == row.line }
      }
    }
  })
    and every j in 0..log.cases.size {
      every i in 0..j { not are_one_case(log.cases[i].id, log.cases[j].id, layout) }
    }
}

// The rows that were left out are listed in order, and each case has the others with its number.
spec fn is_gathered(log: Log, readings: [Reading]) -> Bool {
  records = readings.filter_map(it => it.record())
  log.skipped == readings.filter_map(it => it.skipped())
    and (every record in records {
      any case in log.cases { case.id == record.id }
    })
    and every case in log.cases {
      are_entries_of(
        case.entries,
        case.offset,
        records.filter(it => it.id == case.id),
        log.statuses.map(it => it.key),
      )
    }
}

// Each status's key, with its first spelling.
fn names_in(records: [Record]) -> Map<Text, Text> {
  claim every record in records { result.has(record.status.key) }
  claim every key, name in result {
    any record in records { record.status == Status { key, name } }
  }

  var names = Map<Text, Text>()
  for record in records {
    _ = names.get_or_insert(record.status.key, record.status.name)
  }

  names
}

fn cases_of(records: [Record], skipped: [SkippedRow], names: Map<Text, Text>) -> List<Case> {
  claim every record in records {
    any case in result { case.id == record.id }
  }

  claim every j in 0..result.size {
    every i in 0..j { result[i].id != result[j].id }
  }

  claim every case in result {
    are_entries_of(case.entries, case.offset, records.filter(it => it.id == case.id), names.keys())
  }

  claim every case in result {
    case.has_skipped_rows == any row in skipped { row.case == case.id }
  }

  claim every case in result { case.entries.size > 0 and is_dated_by_its_entries(case) }
  claim every case in result { case.first_ignored is none }
  claim result.sum(case => case.entries.size) == records.size

  damaged = Set.of(skipped.map(row => row.case))
  by_case = records.group_by(record => record.id)
  proof sum_by_groups(records, record => record.id, by_case, _ => 1)
  cases = by_case.map((id, own) => {
    offset = offset_of(own.map(record => record.stamp))
    Case { id, entries: entries_of(own, offset, names), offset, has_skipped_rows: damaged.has(id) }
  })

  spec groups = by_case.entry_list()
  prove every i in 0..cases.size { cases[i].entries.size == groups[i].value.sum(_ => 1) }

  cases
}

// No entry is outside these times, and some entry is at each.
spec fn is_span(start: Time, end: Time, cases: [Case]) -> Bool {
  (every case in cases {
    every entry in case.entries { start <= entry.at <= end }
  })
    and (any case in cases {
      any entry in case.entries { entry.at == start }
    })
    and any case in cases {
      any entry in case.entries { entry.at == end }
    }
}

pub fn span_of(cases: [Case]) -> (Time, Time)? {
  claim (result is none) == cases.all(case => case.entries.is_empty())
  claim if result is some((first, last)) { is_span(first, last, cases) }

  times = cases.flat_map(case => case.entries.map(entry => entry.at))
  (try times.min(), try times.max())
}

// It's the offset of the earliest stamp that has one, and otherwise UTC's.
spec fn is_offset_of(offset: Offset, stamps: [Stamp]) -> Bool {
  if every stamp in stamps { stamp.offset is none } { return offset == 0 }
  any first in stamps {
    first.offset == offset
      and every other in stamps { other.offset is none or first.at <= other.at }
  }
}

fn offset_of(stamps: [Stamp]) -> Offset {
  claim is_offset_of(result, stamps)

  // If two tie, the order of the rows mustn't decide.
  zoned = stamps.filter(stamp => stamp.offset is not none)
  zoned.min_by(stamp => (stamp.at, stamp.offset else 0))?.offset else 0
}

// A clock keeps its time, and a date alone keeps its date, in the case's offset.
spec fn is_dated_in(offset: Offset, entry: Entry) -> Bool {
  entry.has_clock == entry.written.has_clock
    and if entry.has_clock {
      entry.at == entry.written.at
    } else {
      date_in(offset, entry.at) == date_in(0, entry.written.at)
        and timestamps.is_start_of_day(entry.at, offset)
    }
}

// No row but these has any part in the case's offset or its times.
pub spec fn is_dated_by_its_entries(case: Case) -> Bool {
  is_offset_of(case.offset, case.entries.map(entry => entry.written))
    and every entry in case.entries { is_dated_in(case.offset, entry) }
}

spec fn are_entries_of(entries: [Entry], offset: Offset, own: [Record], keys: [Text]) -> Bool {
  is_offset_of(offset, own.map(record => record.stamp))
    and entries.size == own.size
    and every i, entry in entries {
      entry.line == own[i].line
        and keys.get(entry.status) == own[i].status.key
        and entry.written == own[i].stamp
        and is_dated_in(offset, entry)
    }
}

fn entries_of(records: [Record], offset: Offset, names: Map<Text, Text>) -> List<Entry> {
  proved require is_offset_of(offset, records.map(record => record.stamp))

  claim are_entries_of(result, offset, records, names.keys())
  claim is_offset_of(offset, result.map(entry => entry.written))

  records.map(record => {
    status = names.position(record.status.key) else panic("every status was named")
    entry_in(offset, record.stamp, status, record.line)
  })
}

fn entry_in(offset: Offset, written: Stamp, status: Int, line: Int) -> Entry {
  at = if written.has_clock {
    written.at
  } else {
    timestamps.start_of_day(date_in(0, written.at), offset)
  }

  Entry { at, has_clock: written.has_clock, status, line, written }
}

// The case as it would have been read with only the rows that count, and with the first of the
// others beside them. `places` has each status's position among those that count, or none if it's
// ignored.
pub fn Case.counted(self, statuses: [Status], places: [Int?]) -> Case {
  require every entry in @entries { 0 <= entry.status < places.size }
  proved require statuses.size == places.size and is_dated_by_its_entries(self)

  spec own = @entries.filter(entry => places[entry.status] is not none)
  claim result.entries.size == own.size and every i, entry in result.entries {
    entry.line == own[i].line
      and entry.written == own[i].written
      and places[own[i].status] == entry.status
  }

  claim is_dated_by_its_entries(result)
  claim result.id == @id and result.has_skipped_rows == @has_skipped_rows
  claim result.first_ignored
    == @earliest_ignored(statuses, places, if own.is_empty() { @offset } else { result.offset })

  counting = @entries.filter(entry => places[entry.status] is not none)
  offset = offset_of(counting.map(entry => entry.written))
  entries = counting.map(entry => {
    status = places[entry.status] else panic("its status counts")
    entry_in(offset, entry.written, status, entry.line)
  })

  // All of a case's dates alone are read in one offset, so that whole days lie between them.
  first_ignored =
    @earliest_ignored(statuses, places, if entries.is_empty() { @offset } else { offset })
  Case { id: @id, entries, first_ignored, offset, has_skipped_rows: @has_skipped_rows }
}

// The earliest ignored row that has a time of its own. A date alone is read in `offset`.
fn Case.earliest_ignored(self, statuses: [Status], places: [Int?], offset: Offset) -> IgnoredRow? {
  proved require every entry in @entries { 0 <= entry.status < places.size }
  proved require statuses.size == places.size and is_dated_by_its_entries(self)

  claim every entry in @entries {
    if places[entry.status] is none and has_own_time(entry, self) {
      result is some(first) and is_by(first.at, entry, offset)
    }
  }

  claim if result is some(first) {
    any entry in @entries {
      places[entry.status] is none and entry.line == first.line and is_at(first.at, entry, offset)
    }
  }

  clocked = Set.of(@entries.filter(entry => entry.has_clock).map(entry => @date_of(entry.at)))
  first = try @entries
    .filter(entry => places[entry.status] is none)
    .filter(entry => entry.has_clock or not clocked.has(@date_of(entry.at)))
    .map(entry => entry_in(offset, entry.written, entry.status, entry.line))
    .min_by(entry => entry.at)
  IgnoredRow { at: first.at, line: first.line, status_name: statuses[first.status].name }
}

// A date alone has no time of its own if one of the case's rows that day has a clock.
pub spec fn has_own_time(entry: Entry, case: Case) -> Bool {
  entry.has_clock or every other in case.entries {
    not other.has_clock or case.date_of(other.at) != case.date_of(entry.at)
  }
}

// `at` is the row's time, which for a date alone is the start of that day in `offset`.
pub spec fn is_at(at: Time, entry: Entry, offset: Offset) -> Bool {
  if entry.has_clock { return at == entry.at }
  date_in(offset, at) == date_in(0, entry.written.at) and timestamps.is_start_of_day(at, offset)
}

// `at` isn't after the row's time, or for a date alone, after that day in `offset`.
pub spec fn is_by(at: Time, entry: Entry, offset: Offset) -> Bool {
  if entry.has_clock { at <= entry.at } else { date_in(offset, at) <= date_in(0, entry.written.at) }
}

// The entries in order of time, for the guesses that are made before there's a route. A date alone
// doesn't put a row ahead of the case's others that day, so here they all have the same time.
pub fn Case.rough_entries(self) -> List<Entry> {
  vague_days = Map.of(@entries.filter(it => not it.has_clock), it => (@date_of(it.at), it.at))
  rough = @entries.map(entry => {
    midnight = vague_days.get(@date_of(entry.at)) else return entry
    Entry { ..entry, at: midnight, has_clock: false }
  })

  rough.sorted_by(entry => entry.at)
}

pub fn Log.event_count(self) -> Int { @cases.sum(case => case.entries.size) }

// Open cases age until the log ends, so one mistyped year would inflate them all. This finds a gap
// of more than half a year, and returns the entry beside it on the side that has fewer.
pub fn Log.outlying_entry(self) -> Entry? {
  entries = @cases.flat_map(case => case.entries).sorted_by(entry => entry.at)
  for i in reverse 1..entries.size {
    if Int(entries[i].at) - entries[i - 1].at > 183 * day {
      return entries[if i * 2 < entries.size { i - 1 } else { i }]
    }
  }

  none
}
