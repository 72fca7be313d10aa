// Lemmas for study.stet.
part of study

// The journey's stays and its ties all come from these events.
spec fn is_shown_by(found: Journey, events: [Event]) -> Bool {
  (every visit in found.visits {
    any event in events { event.column == visit.column }
  })
    and (not found.is_uncertain() or any a in events {
      any b in events { a.at == b.at and a.column != b.column }
    })
}

// The event is in this row's column, and at its time if it has a clock.
spec fn is_event_of(event: Event, entry: Entry, log: Log, setup: Setup, found: [Column]) -> Bool {
  ignoring.counts(entry, log, setup)
    and ignoring.column_key(entry, log.statuses, setup) == found.get(event.column)?.key
    and (event.at == entry.at or not entry.has_clock)
}

proof fn events_are_counted_rows(
  events: [Event],
  case: Case,
  counted: Counted,
  logged: Case,
  log: Log,
  setup: Setup,
  found: [Column],
) {
  require log.cases.has(logged)
  require ignoring.is_counted_from(case, counted.statuses, logged, log, setup)
  require are_events_of(events, case, counted, setup, found)

  claim every event in events {
    any entry in logged.entries { is_event_of(event, entry, log, setup, found) }
  }

  own = logged.entries.filter(entry => ignoring.counts(entry, log, setup))
  prove every i, event in events {
    logged.entries.has(own[i]) and is_event_of(event, own[i], log, setup, found)
  }
}

proof fn only_counted_rows_show(
  shown: Journey,
  events: [Event],
  case: Case,
  counted: Counted,
  logged: Case,
  log: Log,
  setup: Setup,
  found: [Column],
  process: Process,
) {
  require log.cases.has(logged)
  require ignoring.is_counted_from(case, counted.statuses, logged, log, setup)
  require are_events_of(events, case, counted, setup, found)
  require is_traced(shown, case, events, process, counted.end)
  require every j in 0..found.size {
    every i in 0..j { found[i].key != found[j].key }
  }

  claim has_no_ignored_row(shown, logged, log, setup, found)

  prove is_shown_by(shown, events)

  events_are_counted_rows(events, case, counted, logged, log, setup, found)
}

proof fn no_first_row_is_lost(
  shown: Journey,
  events: [Event],
  case: Case,
  counted: Counted,
  logged: Case,
  log: Log,
  setup: Setup,
  found: [Column],
  process: Process,
) {
  require log.cases.has(logged)
  require ignoring.is_counted_from(case, counted.statuses, logged, log, setup)
  require ignoring.has_first_ignored(case, logged, log, setup)
  require are_events_of(events, case, counted, setup, found)
  require is_traced(shown, case, events, process, counted.end)

  claim begins_at_first_row(shown, logged, case.offset)

  at = shown.started
  own = logged.entries.filter(entry => ignoring.counts(entry, log, setup))
  prove every event in events { at <= event.at }
  prove every i, entry in own {
    is_by(at, case.entries[i], case.offset) and is_by(at, entry, case.offset)
  }

  prove every entry in logged.entries { not entry.has_clock or at <= entry.at }
  prove every entry in logged.entries {
    is_by(at, entry, logged.offset) or is_by(at, entry, case.offset)
  }

  prove every i, entry in case.entries {
    logged.entries.has(own[i]) and (is_at(entry.at, own[i], case.offset))
  }

  prove every event in events {
    any entry in case.entries { entry.at == event.at }
  }
}
