// Sets aside the rows of the columns that the supervisor ignores.
import ../log/log { Case, Entry, Log, Status }
import ../log/timestamps { Time }
import ./setup { Setup, column_name }

// The rows that move cases. It has each of the log's cases, in their order, even one with no row.
pub type Counted {
  pub readonly statuses: List<Status>,
  pub readonly cases: List<Case>,
  pub readonly start: Time,
  pub readonly end: Time,
}
  // A case with no row that counts has an ignored one to begin with.
  claim every case in @cases {
    case.entries.size > 0 or (case.first_ignored is some(first) and first.at <= @end)
  }

// `rows` counts those of every status that's merged into the column.
pub data IgnoredColumn { key key: Text, name: Text, rows: Int }

pub spec fn column_key(entry: Entry, statuses: [Status], setup: Setup) -> Text? {
  setup.column_of((try statuses.get(entry.status)).key)
}

pub spec fn counts(entry: Entry, whole: Log, setup: Setup) -> Bool {
  column_key(entry, whole.statuses, setup) is some(key) and not setup.ignored.has(key)
}

// The case has just the logged one's rows that count, and takes its times from those alone.
pub spec fn is_counted_from(
  case: Case,
  statuses: [Status],
  logged: Case,
  whole: Log,
  setup: Setup,
) -> Bool {
  own = logged.entries.filter(entry => counts(entry, whole, setup))
  case.id == logged.id
    and case.has_skipped_rows == logged.has_skipped_rows
    and log.is_dated_by_its_entries(case)
    and case.entries.size == own.size
    and every i, entry in case.entries {
      entry.line == own[i].line
        and entry.written == own[i].written
        and statuses.get(entry.status) == whole.statuses.get(own[i].status)
    }
}

// `first_ignored` is one of the logged case's ignored rows, and none that has a time of its own is
// earlier.
pub spec fn has_first_ignored(case: Case, logged: Case, whole: Log, setup: Setup) -> Bool {
  offset = if case.entries.is_empty() { logged.offset } else { case.offset }
  (every entry in logged.entries {
    if not counts(entry, whole, setup) and log.has_own_time(entry, logged) {
      case.first_ignored is some(it) and log.is_by(it.at, entry, offset)
    }
  })
    and if case.first_ignored is some(it) {
      any entry in logged.entries {
        not counts(entry, whole, setup)
          and entry.line == it.line
          and log.is_at(it.at, entry, offset)
      }
    }
}

pub fn counted(whole: Log, setup: Setup) -> Counted {
  claim result.statuses == whole.statuses.filter(status => not setup.ignores(status.key))
  claim result.cases.size == whole.cases.size and every i, case in result.cases {
    is_counted_from(case, result.statuses, whole.cases[i], whole, setup)
  }

  claim every i, case in result.cases { has_first_ignored(case, whole.cases[i], whole, setup) }

  // The log never gets shorter, and gets longer only to reach a row.
  claim result.start <= whole.start and result.end >= whole.end
  claim every case in result.cases {
    every entry in case.entries { result.start <= entry.at <= result.end }
  }

  claim result.end == whole.end or any case in result.cases {
    any entry in case.entries { entry.at == result.end }
  }

  claim result.start == whole.start or any case in result.cases {
    any entry in case.entries { entry.at == result.start }
  }

  // With none of its statuses ignored, a log is just as it was read.
  claim if every status in whole.statuses { not setup.ignores(status.key) } {
    result.statuses == whole.statuses
      and result.cases == whole.cases
      and result.start == whole.start
      and result.end == whole.end
  }

  statuses = whole.statuses.filter(status => not setup.ignores(status.key))
  if statuses.size == whole.statuses.size {
    return Counted { statuses, cases: whole.cases, start: whole.start, end: whole.end }
  }

  places = whole.statuses.map(status => statuses.find(status))
  cases = whole.cases.map(case => case.counted(whole.statuses, places))
  prove every case in whole.cases {
    every entry in case.entries {
      (places[entry.status] is not none) == counts(entry, whole, setup)
    }
  }

  prove every case in whole.cases {
    identical(
      case.entries.filter(entry => places[entry.status] is not none),
      case.entries.filter(entry => counts(entry, whole, setup)),
    )
  }

  // Open cases age until the last row of any kind. A date alone that's now read in another offset
  // can fall just outside the log.
  (first, last) = log.span_of(cases) else (whole.start, whole.end)
  Counted { statuses, cases, start: min(first, whole.start), end: max(last, whole.end) }
}

// The ignored columns that this log has, in the order in which she ignored them.
pub fn ignored_columns(whole: Log, setup: Setup) -> List<IgnoredColumn> {
  claim every key: Text {
    (any column in result { column.key == key })
      == (setup.ignored.has(key) and any it in whole.statuses { setup.column_of(it.key) == key })
  }

  claim every column in result {
    column.rows == whole.cases.sum(
      case => case.entries.count(entry => column_key(entry, whole.statuses, setup) == column.key)
    )
  }

  keys = whole.statuses.map(status => setup.column_of(status.key))
  prove every entry: Entry {
    keys.get(entry.status) == column_key(entry, whole.statuses, setup)
  }

  setup.ignored.filter(key => keys.has(key)).map(key => IgnoredColumn {
    key,
    name: column_name(key, whole.statuses),
    rows: whole.cases.sum(case => case.entries.count(entry => keys.get(entry.status) == key)),
  })
}
