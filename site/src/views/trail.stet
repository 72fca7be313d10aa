// A row of columns' names with arrows between them, as in Intake → Carrier.
import ../state/workspace

// `plain` is for a column that's only named to show where something begins or ends.
pub type Tone = route | detour | shortcut | exit | plain
pub data Stop { column: Int, tone: Tone }

pub view Trail(stops: [Stop]) {
  <span class="trail">
    for i, stop in stops key i {
      if i > 0 { " → " }
      <span class="stop {stop.tone.name}">{workspace.current.columns.get(stop.column)?.name else ""}</span>
    }
  </span>
}
