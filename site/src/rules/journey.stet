// One case's way across the board: the columns that it visited, for how long, and how it ended.
import ../log/timestamps { Time }
import ./process { Process, Step }
import ./ties { Event }

part proofs/journey

// A stay in one column. It's uncertain if one of its events has the same time as an event in
// another column, so that the log doesn't say which came first.
pub data Visit { column: Int, from: Time, to: Time, step: Step, is_uncertain: Bool }
  where from <= to

pub fn Visit.time(self) -> Int { Int(@to) - @from }

pub fn Visit.detour_time(self) -> Int {
  if @step.is_detour() { @time() } else { 0 }
}

// A case is `probably_closed` if it ended in a closing column, but may have been reopened by a
// tied event or by a row that couldn't be read.
pub type Outcome = open | probably_closed | closed

pub type Journey {
  pub readonly id: Text,
  pub readonly visits: List<Visit>,
  // This is the case's first row, even if that's ignored.
  pub readonly started: Time,
  // This is the case's last event if it's closed, and the end of the log if it's open.
  pub readonly ended: Time,
  pub readonly outcome: Outcome,
}
  // Nothing has closed a case that has only ignored rows.
  claim not @has_only_ignored_rows() or @outcome == :open
  claim every i in 1..@visits.size { @visits[i].from == @visits[i - 1].to }
  claim @started <= @ended and (@has_only_ignored_rows() or @visits[0].from == @started)
  // Any other case's time in columns adds up to its duration.
  claim @has_only_ignored_rows() or @visits.sum(visit => visit.time()) == @ended - @started

pub fn Journey.has_only_ignored_rows(self) -> Bool {
  // The claims about days let such a case off, so this mustn't cover one that's in any column.
  claim result == (@visits.size == 0)

  @visits.is_empty()
}

// A case whose rows are all ignored is open from the first of them, and enters no column.
pub fn in_no_column(id: Str, started: Time, log_end: Time) -> Journey {
  proved require started <= log_end

  Journey { id, visits: [], started, ended: log_end, outcome: :open }
}

// The days from an ignored row until the case's first event go to the first column that it enters.
// This comes after tracing, so that such a row can't sway the order of a tie, or the outcome.
pub fn Journey.begun_by(take self, ignored: Time?) -> Journey {
  claim is_begun_by(result, self, ignored)

  started = min(ignored else @started, @started)
  Journey { id, visits: traced, ended, outcome, .. } = take self
  var visits = traced
  if edit visits.first() is some(first) { first.from = started }
  Journey { id, visits, started, ended, outcome }
}

// Nothing differs but the start of the case and of its first stay.
pub spec fn is_begun_by(shown: Journey, traced: Journey, ignored: Time?) -> Bool {
  shown.started == min(ignored else traced.started, traced.started)
    and (shown.id, shown.ended, shown.outcome) == (traced.id, traced.ended, traced.outcome)
    and shown.visits.size == traced.visits.size
    and every i, visit in traced.visits {
      (
        shown.visits[i].column,
        shown.visits[i].to,
        shown.visits[i].step,
        shown.visits[i].is_uncertain,
      ) == (visit.column, visit.to, visit.step, visit.is_uncertain)
        and shown.visits[i].from == if i == 0 { shown.started } else { visit.from }
    }
}

pub fn Journey.duration(self) -> Int { Int(@ended) - @started }

pub fn Journey.path(self) -> List<Int> {
  // The claims about path groups rely on this, so it mustn't leave out a loop.
  claim result.size == @visits.size and every i, visit in @visits { result[i] == visit.column }

  @visits.map(visit => visit.column)
}

pub fn Journey.is_uncertain(self) -> Bool { @visits.any(visit => visit.is_uncertain) }

pub spec fn time_on_detours(journey: Journey) -> Int {
  journey.visits.sum(visit => if visit.step is :back | :aside { visit.to - visit.from } else { 0 })
}

pub fn Journey.detour_time(self) -> Int {
  claim result == time_on_detours(self)
  claim 0 <= result <= @ended - @started

  @visits.sum(visit => visit.detour_time())
}

pub fn Journey.is_quick(self, limit: Int) -> Bool {
  claim result == (@outcome == :closed and @ended - @started <= limit)

  @outcome == :closed and @duration() <= limit
}

spec fn is_latest(event: Event, events: [Event]) -> Bool {
  every other in events { other.at <= event.at }
}

spec fn is_tied(event: Event, events: [Event]) -> Bool {
  any other in events { other.at == event.at and other.column != event.column }
}

// Some visit is in the event's column at the event's time, and is marked if it has to be.
spec fn shows(visits: [Visit], event: Event, must_be_marked: Bool) -> Bool {
  any visit in visits {
    visit.column == event.column
      and visit.from <= event.at <= visit.to
      and (visit.is_uncertain or not must_be_marked)
  }
}

// The visit begins with an event in its column. It's marked if that one is tied, and only if one of
// its own is.
spec fn is_logged(visit: Visit, events: [Event]) -> Bool {
  first = Event { at: visit.from, column: visit.column }
  if not events.has(first) { return false }
  if not visit.is_uncertain { return not is_tied(first, events) }
  any event in events {
    event.column == visit.column and visit.from <= event.at <= visit.to and is_tied(event, events)
  }
}

// From the visit's start until just before its end, the case was logged in no other column.
spec fn is_undisputed(visit: Visit, events: [Event]) -> Bool {
  every event in events {
    if event.at == visit.from or visit.from < event.at < visit.to { event.column == visit.column }
  }
}

// One of the first `count` visits was at this stop of the route, or further along it.
spec fn had_reached(stop: Int, visits: [Visit], count: Int, route: [Int]) -> Bool {
  any i in 0..min(count, visits.size) { (route.find(visits[i].column) else -1) >= stop }
}

// The visit's step is what the route and the visits before it make it.
spec fn is_judged_right(visits: [Visit], i: Int, route: [Int]) -> Bool {
  visit = visits.get(i) else return false
  stop = route.find(visit.column) else return visit.step is :aside | :exit
  match visit.step {
    :back => had_reached(stop, visits, i, route)
    :onward(skipped) => 0 <= skipped <= stop
      and not had_reached(stop - skipped, visits, i, route)
      and (skipped == stop or had_reached(stop - skipped - 1, visits, i, route))
    else => false
  }
}

// A move from one of these columns to the other leaves a column off the route, or goes back.
spec fn is_wrong_way(from: Int, to: Int, route: [Int]) -> Bool {
  left = route.find(from) else return to != from
  route.find(to) is some(entered) and entered < left
}

spec fn was_closed_before(at: Time, visits: [Visit], process: Process) -> Bool {
  any visit in visits { process.closes(visit.column) and visit.from < at <= visit.to }
}

// The route has this column, and has it before the ending or doesn't have the ending at all.
spec fn leads_to(column: Int, ending: Int, route: [Int]) -> Bool {
  stop = route.find(column) else return false
  stop < (route.find(ending) else route.size)
}

// A latest event doesn't close the case, and the route can't say that it came before the ending.
spec fn may_have_reopened(events: [Event], visits: [Visit], process: Process) -> Bool {
  ending = visits.last() else return false
  any event in events {
    is_latest(event, events)
      and not process.closes(event.column)
      and (not leads_to(event.column, ending.column, process.route)
        or (was_closed_before(event.at, visits, process)
          and not ties.could_follow(events, process)))
  }
}

// The visits run from the first of these events to the last, and leave no time out.
spec fn spans(visits: [Visit], ordered: [Event]) -> Bool {
  first = ordered.first() else return false
  last = ordered.last() else return false
  current = visits.last() else return false
  visits[0].from == first.at
    and current.to == last.at
    and current.column == last.column
    and visits.sum(visit => visit.time()) == last.at - first.at
    and every i in 1..visits.size { visits[i].from == visits[i - 1].to }
}

pub fn trace(
  id: Str,
  events: [Event],
  has_skipped_rows: Bool,
  process: Process,
  log_end: Time,
) -> Journey {
  require events.size > 0

  // The brief's rules come first, but for the one on path groups, which is in paths.stet.

  // A case's duration is the logged one, and Journey claims that its time in columns adds up to
  // that.
  claim every event in events { result.started <= event.at <= result.ended }
  claim any event in events { event.at == result.started }
  claim every event in events {
    if is_latest(event, events) {
      result.ended == if result.outcome == :open { max(event.at, log_end) } else { event.at }
    }
  }

  // An open case is never quick, since only a `closed` one can be. A case is open unless one of its
  // latest events closes it, and just when it ends in a column that doesn't.
  claim result.outcome == :open
    or any event in events { is_latest(event, events) and process.closes(event.column) }
  claim (result.outcome != :open) == process.closes(result.visits[result.visits.size - 1].column)

  // Nor is it `closed` if a row that was left out, or a tied event, may have reopened it. There's
  // no other ground for doubt.
  claim if result.outcome != :open {
    (result.outcome == :probably_closed)
      == (has_skipped_rows or may_have_reopened(events, result.visits, process))
  }

  // Tied events are marked as uncertain, and every event is shown in its column.
  claim every event in events { shows(result.visits, event, is_tied(event, events)) }
  claim result.is_uncertain() == any event in events { is_tied(event, events) }

  // A tie invents no detour.
  claim if ties.could_go_forward(events, process) {
    every visit in result.visits { not visit.step.is_detour() }
  } by {
    exits_are_no_detours(result.visits, events, process)
  }

  claim if ties.could_follow(events, process) {
    every visit in result.visits { visit.step is :onward(_) }
  }

  // The rest go beyond the brief.

  // No stay is made up or cut in two, and none is marked without a tie.
  claim every visit in result.visits { is_logged(visit, events) }
  claim every i in 1..result.visits.size { result.visits[i].column != result.visits[i - 1].column }

  // So a move between two unmarked stays happened, whatever order any ties came in.
  claim every visit in result.visits { visit.is_uncertain or is_undisputed(visit, events) } by {
    unmarked_are_undisputed(result.visits, events)
  }

  // Every visit that's off the route or back along it is a detour, unless the case is closed there
  // for good, off the route. No other visit is.
  claim every i in 0..result.visits.size { is_judged_right(result.visits, i, process.route) }
  claim every i, visit in result.visits {
    is_ending = i == result.visits.size - 1 and result.outcome != :open
    (visit.step == :exit) == (is_ending and not process.route.has(visit.column))
  }

  // No order of the ties hides a detour that the times themselves show.
  claim every early in events {
    every late in events {
      if early.at < late.at and is_wrong_way(early.column, late.column, process.route) {
        any visit in result.visits { visit.step.is_detour() }
      }
    }
  } by {
    wrong_ways_show(result.visits, events, process.route)
  }

  // A case isn't open if all its latest events close it. Nor is it if just some do, unless its ties
  // can follow the route.
  claim result.outcome != :open or any event in events {
    is_latest(event, events) and not process.closes(event.column)
  }

  claim result.outcome != :open or ties.could_follow(events, process) or every event in events {
    not (is_latest(event, events) and process.closes(event.column))
  }

  // Either way, no day after a latest closing event is blamed on a detour.
  claim every event in events {
    if is_latest(event, events) and process.closes(event.column) {
      every visit in result.visits { visit.to <= event.at or not visit.step.is_detour() }
    }
  }

  // A case that has all its rows is in no doubt if its ties can follow the route. And however far
  // it strayed, it's surely closed if its latest events all close it.
  claim if ties.could_follow(events, process) and not has_skipped_rows {
    result.outcome != :probably_closed
  }

  claim result.outcome == :closed or has_skipped_rows or any event in events {
    is_latest(event, events) and not process.closes(event.column)
  }

  ordered = ties.in_order(events, process, log_end)
  var visits = visits_of(ordered, process)
  outcome = outcome_of(ordered, visits, has_skipped_rows, process)
  prove every visit in visits { visit.to <= ordered[ordered.size - 1].at }
  prove every visit in visits { is_logged(visit, events) }
  prove may_have_reopened(ordered, visits, process) == may_have_reopened(events, visits, process)
  edit last = visits[visits.size - 1]
  if outcome == :open {
    last.to = max(last.to, log_end)
  } else if last.step == :aside {
    last.step = :exit
  }

  Journey { id, started: visits[0].from, ended: visits[visits.size - 1].to, visits, outcome }
}

// Events that repeat a column carry on the same visit. The last visit ends at the last event.
fn visits_of(ordered: [Event], process: Process) -> List<Visit> {
  proved require ordered.size > 0
  proved require ties.is_in_time_order(ordered)

  claim spans(result, ordered)
  claim every event in ordered { shows(result, event, is_tied(event, ordered)) }
  claim every visit in result { is_logged(visit, ordered) }
  claim every i in 1..result.size { result[i].column != result[i - 1].column }
  claim every i in 0..result.size { is_judged_right(result, i, process.route) }
  claim every visit in result { visit.step != :exit }
  claim if ties.never_falls_back(ordered, process) { never_fall_back(result, process) }
  claim if ties.follows(ordered, process) {
    every visit in result { visit.step is :onward(_) }
  }

  tied = ties.tied_times(ordered)
  var visits = List<Visit>(), passed = 0
  for i, event in ordered {
    invariant if i == 0 { visits.is_empty() and passed == 0 } else { spans(visits, ordered[..i]) }
    invariant every seen in ordered[..i] { shows(visits, seen, tied.has(seen.at)) }
    invariant every visit in visits { is_logged(visit, ordered) }
    invariant every j in 1..visits.size { visits[j].column != visits[j - 1].column }
    invariant every j in 0..visits.size { is_judged_right(visits, j, process.route) }
    invariant every visit in visits { visit.step != :exit }
    invariant passed >= 0 and not had_reached(passed, visits, visits.size, process.route)
    invariant passed == 0 or had_reached(passed - 1, visits, visits.size, process.route)
    invariant if i > 0 and ties.never_falls_back(ordered, process) {
      never_fall_back(visits, process)
    }

    invariant if i > 0 and ties.follows(ordered, process) {
      passed == process.rank(ordered[i - 1].column) + 1
        and every visit in visits { visit.step is :onward(_) }
    }

    is_uncertain = tied.has(event.at)
    if edit visits.last() is some(current) {
      current.to = event.at
      if current.column == event.column {
        current.is_uncertain = current.is_uncertain or is_uncertain
        continue
      }
    }

    step = process.step_to(event.column, edit passed)
    visits.push(Visit { column: event.column, from: event.at, to: event.at, step, is_uncertain })
  }

  visits
}

fn outcome_of(
  ordered: [Event],
  visits: [Visit],
  has_skipped_rows: Bool,
  process: Process,
) -> Outcome {
  proved require spans(visits, ordered) and ties.is_in_time_order(ordered)
  proved require ties.follows(ordered, process) == ties.could_follow(ordered, process)

  claim (result == :open) == not process.closes(ordered[ordered.size - 1].column)
  claim if result != :open {
    (result == :probably_closed)
      == (has_skipped_rows or may_have_reopened(ordered, visits, process))
  }

  last = ordered[ordered.size - 1]
  if not process.closes(last.column) { return :open }

  // Only the route can say that a tied event came before the closing one. If the case was closed
  // just before the tie, the route can say so only if the whole case follows it.
  was_closed = not ties.follows(ordered, process)
    and visits.any(visit => process.closes(visit.column) and visit.from < last.at <= visit.to)
  may_be_reopened = ordered.any(
    event => event.at == last.at
      and not process.closes(event.column)
      and (was_closed or not 0 <= process.rank(event.column) < process.rank(last.column))
  )
  if may_be_reopened or has_skipped_rows { :probably_closed } else { :closed }
}
