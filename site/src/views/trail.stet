// A row of columns' names with arrows between them, as in Intake → Carrier.
import ../rules/costs { Pattern }
import ../rules/journey { Journey }
import ../rules/process { Step }
import ../state/focus { Finding }
import ../state/grouping
import ../state/workspace

// The path of a case that's in no column.
const no_path = "Only ignored rows"

// `plain` is for a column that's only named to show where something begins or ends.
pub type Tone = route | detour | shortcut | exit | plain
pub data Stop { column: Int, tone: Tone }

pub view Trail(stops: [Stop]) {
  <span class="trail">
    for i, stop in stops key i {
      if i > 0 { " → " }
      <span class="stop {stop.tone.name}">
        {workspace.current.columns.get(stop.column)?.name else ""}
      </span>
    }
  </span>
}

// A case's path or a finding. Unlike a route that's being drawn, it says so if it's empty.
pub view PathTrail(stops: [Stop]) {
  if stops.is_empty() { <span class="trail">{no_path}</span> } else { <Trail stops={stops}/> }
}

// The same, for a file or a search.
pub fn as_text(columns: [Int]) -> Text {
  if columns.is_empty() { return no_path }
  columns.map(column => workspace.current.name(column)).join(" > ")
}

pub fn pattern_text(pattern: Pattern) -> Text {
  as_text(of_pattern(pattern).map(stop => stop.column))
}

pub fn of_finding(finding: Finding) -> List<Stop> {
  match finding {
    :pattern(pattern) => of_pattern(pattern)
    :path(_) => of_journey(grouping.journeys[focus.cases_of(finding).first() else return []])
  }
}

pub fn of_journey(journey: Journey) -> List<Stop> {
  journey.visits.map(visit => Stop { column: visit.column, tone: tone_of(visit.step) })
}

pub table tone_of(step: Step) -> Tone {
  :onward(0)      => :route
  :onward(_)      => :shortcut
  :back or :aside => :detour
  :exit           => :exit
}

pub fn of_pattern(pattern: Pattern) -> List<Stop> {
  var stops = pattern.through.map(column => Stop { column, tone: :detour })
  if pattern.from is some(column) { stops.insert(0, Stop { column, tone: :plain }) }
  if pattern.to is some(column) { stops.push(Stop { column, tone: :plain }) }
  stops
}
