// Lemmas for journey.stet.
part of journey

proof fn wrong_ways_show(visits: [Visit], events: [Event], route: [Int]) {
  require every i in 1..visits.size { visits[i].from == visits[i - 1].to }
  require every event in events { shows(visits, event, is_tied(event, events)) }
  require every i in 0..visits.size { is_judged_right(visits, i, route) }
  require every i in 0..visits.size - 1 { visits[i].step != :exit }

  claim every early in events {
    every late in events {
      if early.at < late.at and is_wrong_way(early.column, late.column, route) {
        any visit in visits { visit.step.is_detour() }
      }
    }
  }

  prove every j in 0..visits.size {
    every i in 0..j { visits[i].to <= visits[j].from }
  }

  // So the earlier event is in an earlier visit, and one of the two visits is the detour.
  prove every j in 0..visits.size {
    every i in 0..j {
      if is_wrong_way(visits[i].column, visits[j].column, route) {
        visits[i].step.is_detour() or visits[j].step.is_detour()
      }
    }
  }
}

spec fn never_fall_back(visits: [Visit], process: Process) -> Bool {
  every j in 0..visits.size {
    every i in 0..j {
      process.rank(visits[i].column) <= process.rank(visits[j].column)
    }
  }
}

proof fn exits_are_no_detours(visits: [Visit], events: [Event], process: Process) {
  require every visit in visits { is_logged(visit, events) }
  require every i in 1..visits.size { visits[i].column != visits[i - 1].column }
  require every i in 0..visits.size { is_judged_right(visits, i, process.route) }
  require visits.last() is some(last) and (last.step != :aside or not process.closes(last.column))

  claim every exit in process.closing {
    if ties.could_exit(events, exit, process) and never_fall_back(visits, process) {
      every visit in visits { not visit.step.is_detour() }
    }
  }
}

proof fn unmarked_are_undisputed(visits: [Visit], events: [Event]) {
  require every i in 1..visits.size { visits[i].from == visits[i - 1].to }
  require every event in events { shows(visits, event, is_tied(event, events)) }
  require every visit in visits { is_logged(visit, events) }

  claim every visit in visits { visit.is_uncertain or is_undisputed(visit, events) }

  prove every j in 0..visits.size {
    every i in 0..j { visits[i].to <= visits[j].from }
  }
}
