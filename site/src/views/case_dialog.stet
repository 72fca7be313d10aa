// One case's whole history, with the lines of the log that it comes from.
import icons { Icon }
import widgets/dialog
import ../log/log { Case, IgnoredRow }
import ../rules/journey { Journey, Visit }
import ../rules/ties { Event }
import ../state/focus
import ../state/workspace
import ./trail { Stop, Trail }
import ./words

pub view CaseDialog() {
  live number = workspace.current.journeys.find_where(journey => journey.id == focus.open_case)

  if @number is some(case) {
    journey = workspace.current.journeys[case]
    counted = workspace.counted_log.cases[case]
    events = workspace.current.events_of(counted, workspace.counted_log)
    <dialog.Dialog class="case" aria-label="Case {journey.id}" on.close={focus.close_case()}>
      <header>
        <h2>"Case {journey.id}"</h2>
        <span class="badge">{words.outcome(journey.outcome)}</span>
        <button class="ghost icon" aria-label="Close" on.click={focus.close_case()}>
          <Icon name={icons.x}/>
        </button>
      </header>
      <OtherFields case={case}/>
      <div class="strip" aria-hidden="true">
        for i, visit in journey.visits key i {
          <i class="{trail.tone_of(visit.step).name}" style.flex-grow={visit.time()}></i>
        }
      </div>
      if counted.first_ignored is some(row) and events.all(event => row.at < event.at) {
        <Opening row={row} events={events} journey={journey}/>
      }
      <ol>
        for i, visit in journey.visits key i {
          <Stay visit={visit} source={source_of(visit, counted, events)}/>
        }
      </ol>
      <p class="total">
        <span>
          if journey.outcome is :open {
            "Open so far, to the end of the log"
          } else {
            "From first event to last"
          }
        </span>
        <b>{words.exactly(journey.duration())}</b>
      </p>
      <Doubts journey={journey}/>
    </dialog.Dialog>
  }
}

view OtherFields(case: Int) {
  if workspace.other_fields.is_empty() { return }

  <dl class="other-fields">
    for i, field in workspace.other_fields key i {
      <div><dt>{field.name}</dt><dd>{field.values[case].name()}</dd></div>
    }
  </dl>
}

// The first stay begins before any of its own lines, so this says why.
view Opening(row: IgnoredRow, events: [Event], journey: Journey) {
  <p class="opening">
    "This case began with an ignored row, “{row.status_name}” on line {row.line}. "
    if journey.visits.first() is some(first) and events.map(event => event.at).min() is some(at) {
      "Its time in {workspace.current.name(first.column)} includes the "
      "{words.exactly(at - row.at)} before its first row that counts."
    } else {
      "It has been open since {words.date_and_time(row.at)}."
    }
  </p>
}

view Stay(visit: Visit, source: Str) {
  <li>
    <div>
      <Trail stops={[Stop { column: visit.column, tone: trail.tone_of(visit.step) }]}/>
      if visit.is_uncertain { " " <span class="badge">"? Order uncertain"</span> }
      <small>"{words.date_and_time(visit.from)} · {source}"</small>
    </div>
    <span class="length">{words.exactly(visit.time())}</span>
  </li>
}

view Doubts(journey: Journey) {
  if journey.has_only_ignored_rows() {
    <p class="doubt">"All of this case's rows are ignored, so its days are in no column."</p>
  }
  if journey.is_uncertain() {
    <p class="doubt">
      "Some events have the same time, so the log doesn't say which came first. "
      "They're shown in the order that strays least from the route"
      if journey.outcome is :probably_closed { ", of those that end closed." } else { "." }
    </p>
  }
  if journey.outcome is :probably_closed {
    <p class="doubt">
      "A tied event or a row that was left out may have reopened this case, so it doesn't count as quick."
    </p>
  }
}

// A date alone may have been tied to a later time, so this goes by each entry's event.
fn source_of(visit: Visit, case: Case, events: [Event]) -> Text {
  var lines = List<Text>()
  for i, event in events {
    if event.column != visit.column or not visit.from <= event.at <= visit.to { continue }
    entry = case.entries[i]
    status = workspace.counted_log.statuses[entry.status]
    lines.push(
      if status.name == workspace.current.name(visit.column) {
        "line {entry.line}"
      } else {
        "line {entry.line}, as “{status.name}”"
      }
    )
  }

  lines.join(" · ")
}
