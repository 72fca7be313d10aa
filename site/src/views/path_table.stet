// A table with a row for each path that cases really took.
import fields
import extra/data_table
import ../rules/journey { Journey }
import ../rules/paths { PathGroup }
import ../rules/totals
import ../state/focus
import ../state/grouping
import ../state/workspace
import ./download { DownloadButton, in_days }
import ./finding_parts { Bar, FocusButton }
import ./trail
import ./words

// `place` is the row's position among the path groups. A group of open cases has no median.
data PathRow {
  place: Int,
  verdict: Text,
  uncertain: Int,
  median: Int?,
  detour_time: Int,
  cases: Int,
}

pub PathRow is fields.Fields

pub view PathTable() {
  live rows = List
    .filled_by(focus.path_groups.size, place => row_for(place, focus.path_groups[place]))
    .sorted_by(row => -row.detour_time)
  live most = @rows.map(row => row.cases).max() else 0
  live columns = [
    data_table.column("trail", "Path", sortable: false, cell_class: "trail-cell", has_data: false),
    data_table.column("verdict", "Verdict"),
    data_table.column("median", "Median days", numeric: true),
    data_table.column("detour_time", "Detour days", numeric: true),
    data_table.column("cases", "Cases", numeric: true, cell_class: "bar-cell"),
  ]
  live table = data_table.table(@rows, row => "{row.place}", @columns, default_sort: "-cases")

  <div class="row"><DownloadButton on.click={save(@table.matching_rows())}/></div>
  <data_table.Table table={@table} label="Paths">
    view cell(row, field) {
      group = focus.path_groups.get(row.place) else return
      match field {
        "trail" => {
          <FocusButton finding={:path(group.path)}/>
          if row.uncertain > 0 { " " <span class="badge">"? {row.uncertain} uncertain"</span> }
        }
        "verdict" => "{row.verdict}"
        "median" => if row.median is some(time) { {words.day_number(time)} } else { "–" }
        "detour_time" => "{words.day_number(row.detour_time)}"
        else => <Bar part={row.cases} most={@most}>
          <b>{row.cases.with_commas()}</b>
          " " <small>{words.percent(row.cases, grouping.journeys.size)}</small>
        </Bar>
      }
    }
  </data_table.Table>
  if @table.page_count > 1 { <data_table.Footer table={@table}/> }
}

fn row_for(place: Int, group: PathGroup) -> PathRow {
  journeys = group.cases.map(case => grouping.journeys[case])
  sums = totals.of(journeys, workspace.current.process)
  PathRow {
    place,
    verdict: verdict(journeys[0], workspace.current.process.route),
    uncertain: sums.uncertain,
    median: sums.median_to_close,
    detour_time: sums.detour_time,
    cases: sums.cases,
  }
}

fn save(rows: [PathRow]) {
  header: List<Text> = ["Path", "Verdict", "Uncertain", "Median days", "Detour days", "Cases"]
  download.save("Paths", header, rows.map(row => [
    trail.as_text(focus.path_groups[row.place].path),
    row.verdict,
    "{row.uncertain}",
    row.median.map(in_days) else "",
    in_days(row.detour_time),
    "{row.cases}",
  ]))
}

// Cases with the same path have the same steps, so any of them can speak for its group.
fn verdict(journey: Journey, route: [Int]) -> Text {
  steps = journey.visits.map(visit => visit.step)
  var notes = List<Text>()
  if steps.any(step => step.is_detour()) { notes.push("Detour") }
  if steps.any(step => step is :onward(1..)) { notes.push("Shortcut") }
  if journey.outcome is :open {
    notes.push("Open")
  } else if journey.path().last() != route.last() {
    notes.push("Other ending")
  }

  if notes.is_empty() { "On the route" } else { notes.join(", ") }
}
