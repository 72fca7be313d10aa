// Lemmas for study.stet.
part of study

// The journey's stays and its ties all come from these events.
spec fn is_shown_by(found: Journey, events: [Event]) -> Bool {
  (every visit in found.visits {
    any event in events { event.column == visit.column }
  })
    and (not found.is_uncertain() or any a in events {
      any b in events { a.at == b.at and a.column != b.column }
    })
}

// The event is in this row's column, and at its time if it has a clock.
spec fn is_event_of(event: Event, entry: Entry, whole: Log, setup: Setup, found: [Column]) -> Bool {
  ignoring.counts(entry, whole, setup)
    and ignoring.column_key(entry, whole.statuses, setup) == found.get(event.column)?.key
    and (event.at == entry.at or not entry.has_clock)
}

// What `ignoring.counted` and `measure` say between them of the case at this position.
spec fn is_measured(
  found: Study,
  case: Int,
  events: [Event],
  counted: Counted,
  whole: Log,
  setup: Setup,
) -> Bool {
  if not (0 <= case < whole.cases.size
      and case < counted.cases.size
      and case < found.journeys.size) {
    return false
  }

  (logged, own) = (whole.cases[case], counted.cases[case])
  ignoring.is_counted_from(own, counted.statuses, logged, whole, setup)
    and ignoring.has_first_ignored(own, logged, whole, setup)
    and are_events_of(events, own, counted, setup, found.columns)
    and is_traced(found.journeys[case], own, events, found.process, counted.end)
}

proof fn only_counted_rows_show(
  found: Study,
  case: Int,
  events: [Event],
  counted: Counted,
  whole: Log,
  setup: Setup,
) {
  require is_measured(found, case, events, counted, whole, setup)
  require every j in 0..found.columns.size {
    every i in 0..j { found.columns[i].key != found.columns[j].key }
  }

  claim has_no_ignored_row(found.journeys[case], whole.cases[case], whole, setup, found.columns)

  (logged, own) = (whole.cases[case], counted.cases[case])
  if not events.is_empty() {
    traced = journey.trace(own.id, events, own.has_skipped_rows, found.process, counted.end)
    prove is_shown_by(traced, events)
    prove found.journeys[case].is_uncertain() == traced.is_uncertain()
  }

  prove is_shown_by(found.journeys[case], events)
  counting = logged.entries.filter(entry => ignoring.counts(entry, whole, setup))
  prove every i, event in events {
    logged.entries.has(counting[i]) and is_event_of(event, counting[i], whole, setup, found.columns)
  }

  prove every event in events {
    any entry in logged.entries { is_event_of(event, entry, whole, setup, found.columns) }
  }
}

proof fn no_first_row_is_lost(
  found: Study,
  case: Int,
  events: [Event],
  counted: Counted,
  whole: Log,
  setup: Setup,
) {
  require is_measured(found, case, events, counted, whole, setup)

  claim begins_at_first_row(found.journeys[case], whole.cases[case], counted.cases[case].offset)

  (logged, own, at) = (whole.cases[case], counted.cases[case], found.journeys[case].started)
  counting = logged.entries.filter(entry => ignoring.counts(entry, whole, setup))
  prove every event in events { at <= event.at }
  prove every i, entry in counting {
    is_by(at, own.entries[i], own.offset) and is_by(at, entry, own.offset)
  }

  prove every entry in logged.entries { not entry.has_clock or at <= entry.at }
  prove every entry in logged.entries {
    is_by(at, entry, logged.offset) or is_by(at, entry, own.offset)
  }

  prove every i, entry in own.entries {
    logged.entries.has(counting[i]) and is_at(entry.at, counting[i], own.offset)
  }

  prove every event in events {
    any entry in own.entries { entry.at == event.at }
  }
}
