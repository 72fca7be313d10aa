// A table of the cases that the board shows, which can be searched and downloaded.
import fields
import extra/data_table
import ../rules/journey { Journey }
import ../state/focus
import ../state/workspace
import ./download { DownloadButton, in_days }
import ./trail { PathTrail }
import ./words

// `place` is the row's position among the cases that are shown.
data CaseRow {
  place: Int,
  id: Text,
  path: Text,
  outcome: Text,
  is_uncertain: Bool,
  detour_time: Int,
  time: Int,
}

pub CaseRow is fields.Fields

pub view CaseTable() {
  live rows = List.filled_by(focus.shown.size, place => row_for(place, focus.shown[place]))
  live columns = [
    data_table.column("id", "Case"),
    data_table.column("path", "Path", sortable: false, cell_class: "trail-cell"),
    data_table.column("outcome", "Outcome", filter: true),
    data_table.column("detour_time", "Detour days", numeric: true, searchable: false),
    data_table.column("time", "Days", numeric: true, searchable: false),
  ]
  live table = data_table.table(@rows, row => row.id, @columns, default_sort: "-time")

  <div class="row">
    <data_table.Search table={@table} label="Search the cases"/>
    <data_table.Filter table={@table} field="outcome"/>
    <DownloadButton on.click={save(@table.matching_rows())}/>
  </div>
  <data_table.Table table={@table} label="Cases">
    view cell(row, field) {
      journey = focus.shown.get(row.place) else return
      match field {
        "id" => <button class="link row-link" on.click={focus.show_case(row.id)}>{row.id}</button>
        "path" => {
          <PathTrail stops={trail.of_journey(journey)}/>
          if row.is_uncertain { " " <span class="badge">"? uncertain"</span> }
        }
        "outcome" => "{row.outcome}"
        "detour_time" => "{words.day_number(row.detour_time)}"
        else => "{words.day_number(row.time)}{if journey.outcome is :open { " so far" } else { "" }}"
      }
    }
  </data_table.Table>
  <data_table.Footer table={@table}/>
}

fn row_for(place: Int, journey: Journey) -> CaseRow {
  CaseRow {
    place,
    id: journey.id,
    path: trail.as_text(journey.path()),
    outcome: words.outcome(journey.outcome),
    is_uncertain: journey.is_uncertain(),
    detour_time: journey.detour_time(),
    time: journey.duration(),
  }
}

fn save(rows: [CaseRow]) {
  (others, cases) = (workspace.other_fields, workspace.current_log.cases)
  positions = Map.of_pairs(List.filled_by(cases.size, case => (cases[case].id, case)))
  header: List<Text> = ["Case", "Path", "Outcome", "Order", "Detour days", "Days"]
  download.save("Cases", header + others.map(field => field.name), rows.map(row => {
    order = if row.is_uncertain { "Uncertain" } else { "Certain" }
    cells: List<Text> = [
      row.id,
      row.path,
      row.outcome,
      order,
      in_days(row.detour_time),
      in_days(row.time),
    ]
    case = positions[row.id]
    cells + others.map(field => if field.values[case] is :given(text) { text } else { "" })
  }))
}
