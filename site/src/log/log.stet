// Gathers a sheet's rows into cases. A row that can't be used is listed, and never just dropped.
import unicode
import ./sheet { Layout, Row }
import ./timestamps { Stamp, Time, day }

// More than this is almost surely a field of notes or names, and wouldn't make a readable board.
pub const max_statuses = 80

// Spellings that differ only in capitals or spacing have the same key.
pub data Status { key key: Text, name: Text }

// `status` is a position in the log's statuses.
pub data Entry { at: Time, status: Int, line: Int }

pub data Case { id: Text, entries: List<Entry>, has_skipped_rows: Bool } where entries.size > 0

pub type Fault = no_case | no_status | bad_time(Text)
pub data SkippedRow { key line: Int, fault: Fault }

// `start` and `end` are the earliest and the latest time of any entry.
pub data Log {
  statuses: List<Status>,
  cases: List<Case>,
  skipped: List<SkippedRow>,
  start: Time,
  end: Time,
}

pub type Unusable = no_events | too_many_statuses(Int)

data Record { id: Text, status: Text, stamp: Stamp, line: Int }

pub fn read(rows: [Row], layout: Layout) -> Log {
  var by_case = Map<Text, List<Record>>(), skipped = List<SkippedRow>(), damaged = Set<Text>()
  var names = Map<Text, Text>()
  for row in layout.body(rows) {
    record = read_row(row, layout) catch fault {
      skipped.push(SkippedRow { line: row.line, fault })
      damaged.add(row.cell(layout.case))
      continue
    }

    _ = names.get_or_insert(record.status, row.cell(layout.status))
    by_case.get_or_insert(record.id, []).push(record)
  }

  if names.size > max_statuses { fail Unusable.too_many_statuses(names.size) }
  cases = by_case.map((id, records) => Case {
    id,
    entries: entries_of(records, names),
    has_skipped_rows: damaged.has(id),
  })

  times = cases.flat_map(case => case.entries.map(entry => entry.at))
  start = times.min() else fail Unusable.no_events
  end = times.max() else fail Unusable.no_events
  Log { statuses: names.map((key, name) => Status { key, name }), cases, skipped, start, end }
}

fn read_row(row: Row, layout: Layout) -> Record {
  (id, status, time) = (row.cell(layout.case), row.cell(layout.status), layout.time_text(row))
  if id.is_empty() { fail Fault.no_case }
  if status.is_empty() { fail Fault.no_status }
  stamp = timestamps.parse(time, layout.date_order) else fail Fault.bad_time(time.trim())
  key = unicode.name_key(status.words().map(word => Text(word)).join(" "))
  Record { id, status: key, stamp, line: row.line }
}

// A row that has only a date could have come at any hour. Reading it as midnight would put it
// ahead of the case's other rows that day, so they all get the same time, and count as tied.
fn entries_of(records: [Record], names: Map<Text, Text>) -> List<Entry> {
  vague_days = Set.of(records.filter(it => not it.stamp.has_clock).map(it => Int(it.stamp.at)))
  records.map(record => {
    midnight = Int(record.stamp.at).floor_div(day) * day
    Entry {
      at: if vague_days.has(midnight) { midnight } else { record.stamp.at },
      status: names.position(record.status) else panic("every status was named"),
      line: record.line,
    }
  })
}

pub fn Log.event_count(self) -> Int { @cases.sum(case => case.entries.size) }

// Open cases age until the log ends, so one mistyped year would inflate them all. This finds an
// entry that comes more than half a year after the one before it.
pub fn Log.entry_after_silence(self) -> Entry? {
  entries = @cases.flat_map(case => case.entries).sorted_by(entry => entry.at)
  for i in reverse 1..entries.size {
    if Int(entries[i].at) - entries[i - 1].at > 183 * day { return entries[i] }
  }

  none
}
