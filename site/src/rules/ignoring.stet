// Sets aside the rows of the columns that the supervisor ignores.
import ../log/log { Case, Log, Status }
import ../log/timestamps { Time }
import ./setup { Setup }

// The rows that move cases. It has each of the log's cases, in their order, even one with no row.
pub data Counted { statuses: List<Status>, cases: List<Case>, start: Time, end: Time }

// `rows` counts those of every status that's merged into the column.
pub data IgnoredColumn { key key: Text, name: Text, rows: Int }

pub fn counted(whole: Log, setup: Setup) -> Counted {
  statuses = whole.statuses.filter(status => not setup.ignores(status.key))
  if statuses.size == whole.statuses.size {
    return Counted { statuses, cases: whole.cases, start: whole.start, end: whole.end }
  }

  places = whole.statuses.map(status => statuses.find(status))
  cases = whole.cases.map(case => case.keeping(places))

  // Open cases age until the last row of any kind. A date alone that's now read in another offset
  // can fall just outside the log.
  (first, last) = log.span_of(cases) else (whole.start, whole.end)
  Counted { statuses, cases, start: min(first, whole.start), end: max(last, whole.end) }
}

// The ignored columns that this log has, in the order in which she ignored them.
pub fn ignored_columns(whole: Log, setup: Setup) -> List<IgnoredColumn> {
  keys = whole.statuses.map(status => setup.column_of(status.key))
  setup.ignored.filter(key => keys.has(key)).map(key => IgnoredColumn {
    key,
    name: whole.statuses.first_where(status => status.key == key)?.name else key,
    rows: whole.cases.sum(case => case.entries.count(entry => keys[entry.status] == key)),
  })
}
