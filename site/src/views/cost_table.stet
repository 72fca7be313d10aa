// A table of detours or of repeated handoffs, with the costliest first.
import fields
import extra/data_table
import ../rules/costs { Cost }
import ../state/grouping
import ./download { DownloadButton }
import ./finding_parts { Bar, FocusButton }
import ./trail
import ./words

// `place` is the row's position among the costs.
data CostRow { place: Int, kind: Text, cases: Int, occurrences: Int, time: Int }
pub CostRow is fields.Fields

pub view CostTable(costs: [Cost], label: Str, heading: Str, empty: Str) {
  live rows = List.filled_by(costs.size, place => {
    cost = costs[place]
    CostRow {
      place,
      kind: cost.pattern.kind.label,
      cases: cost.cases.size,
      occurrences: cost.occurrences,
      time: cost.time,
    }
  })

  live columns = [
    data_table.column("trail", heading, sortable: false, cell_class: "trail-cell", has_data: false),
    data_table.column("kind", "Kind", hidden: costs.all(cost => cost.pattern.kind is :handoff)),
    data_table.column("cases", "Cases", numeric: true),
    data_table.column("occurrences", "Times", numeric: true),
    data_table.column("time", "Days consumed", numeric: true, cell_class: "bar-cell"),
  ]
  live table = data_table.table(@rows, row => "{row.place}", @columns, default_sort: "-time")
  live all_time = grouping.journeys.sum(journey => journey.duration())

  fn save() {
    header: List<Text> = [heading, "Kind", "Cases", "Times", "Uncertain", "Days consumed"]
    download.save(label, header, @table.matching_rows().map(row => cells_of(costs[row.place])))
  }

  <div class="row"><DownloadButton on.click={save()}/></div>
  <data_table.Table table={@table} label={label} empty={empty}>
    view cell(row, field) {
      cost = costs.get(row.place) else return
      match field {
        "trail" => {
          <FocusButton finding={:pattern(cost.pattern)}/>
          if cost.uncertain > 0 {
            " " <span class="badge">"? {cost.uncertain} uncertain"</span>
          }
        }
        "time" => <Bar part={cost.time} most={costs[0].time} class="detour">
          <b>{words.day_number(cost.time)}</b>
          " " <small>{words.percent(cost.time, @all_time)}</small>
        </Bar>
        else => "{@table.cell_text(row, field)}"
      }
    }
  </data_table.Table>
  if @table.page_count > 1 { <data_table.Footer table={@table}/> }
}

fn cells_of(cost: Cost) -> List<Text> {
  [
    trail.pattern_text(cost.pattern),
    cost.pattern.kind.label,
    "{cost.cases.size}",
    "{cost.occurrences}",
    "{cost.uncertain}",
    download.in_days(cost.time),
  ]
}
