// A table that compares the cases by one of their fields, with a row for each group.
import fields
import icons { Icon }
import extra/data_table
import ../log/case_fields { Value }
import ../log/timestamps { day }
import ../rules/groups { Group }
import ../state/grouping
import ../state/workspace
import ./choice_bar
import ./download { DownloadButton, in_days }
import ./finding_parts { Bar }
import ./trail { Trail }
import ./words

// `place` is the row's position among the groups, and `month` is written so as to sort by date.
data GroupRow {
  place: Int,
  name: Text,
  month: Text?,
  cases: Int,
  open: Int,
  kept: F64?,
  detour_time: Int,
  per_case: Int,
  quick: Int,
  median: Int?,
  costliest: Text?,
}

pub GroupRow is fields.Fields

pub view CompareTable() {
  // Choosing one of these groups leaves this as it is, so they aren't measured again.
  live others = groups.without(grouping.choices, grouping.compared)
  live found = groups.compare(
    workspace.current,
    workspace.fields,
    @others,
    grouping.compared,
    workspace.quick_days * day,
  )
  live mixed = @found.sum(group => group.mixed)

  <label class="field-choice">
    "Group by"
    <select value={grouping.compared} on.change={grouping.compare_by(value)}>
      for number, field in workspace.fields key number {
        <option value={number}>{field.name}</option>
      }
    </select>
  </label>
  if not @others.is_empty() {
    names = @others.map((field, value) => choice_bar.describe(field, value)).join(" and ")
    <p class="within">
      "Counting only the {@found.sum(group => group.totals.cases).with_noun("case", "cases")} with {names}."
    </p>
  }
  if @mixed > 0 {
    <p class="mixed">
      "{@mixed.with_noun("case", "cases")} had several values. A case is counted under its latest."
    </p>
  }
  <GroupTable
    key={grouping.compared}
    found={@found}
    heading={workspace.fields[grouping.compared].name}
  />
}

view GroupTable(found: [Group], heading: Str) {
  live rows = List.filled_by(found.size, place => row_for(place, found[place]))
  live most = @rows.map(row => row.detour_time).max() else 0
  live is_by_month = found.first()?.value is some(:month(_, _))
  live columns = [
    if @is_by_month {
      data_table.column("month", heading, cell_class: "name-cell", also_shows: ["name"])
    } else {
      data_table.column("name", heading, cell_class: "name-cell")
    },
    number_column("cases", "Cases"),
    number_column("open", "Open"),
    number_column("kept", "Kept"),
    data_table.column("detour_time", "Detour days", cell_class: "bar-cell", searchable: false),
    number_column("per_case", "Per case"),
    number_column("quick", "Quick"),
    number_column("median", "Median"),
    data_table.column("costliest", "Costliest detour", cell_class: "costliest-cell"),
  ]

  // Rows that tie stay in the groups' own order.
  live usual_sort = if @is_by_month { "month" } else { "-detour_time" }
  live table = data_table.table(@rows, row => "{row.place}", @columns, default_sort: @usual_sort)

  fn save() {
    rows_to_save = @table.matching_rows()
    download.save(
      "Compare",
      @columns.map(it => it.label),
      rows_to_save.map(row => cells_of(row, found[row.place])),
    )
  }

  <div class="row">
    <data_table.Search table={@table} label="Search the groups"/>
    <DownloadButton on.click={save()}/>
  </div>
  <data_table.Table table={@table} label="Groups" class="groups">
    view cell(row, field) {
      group = found.get(row.place) else return
      match field {
        "name" | "month" => <GroupButton group={group.value}/>
        "cases" => "{row.cases.with_commas()}"
        "open" => "{row.open.with_commas()}"
        "kept" => "{words.kept(group.totals) else "–"}"
        "detour_time" => <Bar part={row.detour_time} most={@most} class="detour">
          <b>{words.day_number(row.detour_time)}</b>
        </Bar>
        "per_case" => "{words.day_number(row.per_case)}"
        "quick" => "{row.quick.with_commas()}"
        "median" => "{row.median.map(words.day_number) else "–"}"
        else => if group.costliest is some(pattern) {
          <Trail stops={trail.of_finding(:pattern(pattern))}/>
        } else {
          "–"
        }
      }
    }
  </data_table.Table>
  if @table.page_count > 1 { <data_table.Footer table={@table}/> }
}

// It covers its whole row, and narrows the page to the row's cases.
view GroupButton(group: Value) {
  live is_chosen = grouping.choices.get(grouping.compared) == group

  fn choose() {
    grouping.choose(group)
    Window.scroll_to("summary")
  }

  <button class="link row-link" aria-current={@is_chosen} on.click={choose()}>
    {group.name()}
    if @is_chosen { <Icon name={icons.check}/> }
  </button>
}

fn number_column(field: Str, label: Str) -> data_table.Column {
  data_table.column(field, label, numeric: true, searchable: false)
}

fn row_for(place: Int, group: Group) -> GroupRow {
  sums = group.totals
  GroupRow {
    place,
    name: group.value.name(),
    month: if group.value is :month(year, month) {
      "{year.zero_pad(4)}-{month.zero_pad(2)}"
    } else {
      none
    },
    cases: sums.cases,
    open: sums.open,
    kept: if sums.closed() == 0 { none } else { F64(sums.on_route) / F64(sums.closed()) },
    detour_time: sums.detour_time,
    per_case: sums.detour_time.ceil_div(sums.cases),
    quick: group.quick,
    median: sums.median_to_close,
    costliest: group.costliest.map(pattern => trail.pattern_text(pattern)),
  }
}

fn cells_of(row: GroupRow, group: Group) -> List<Text> {
  [
    row.name,
    "{row.cases}",
    "{row.open}",
    words.kept(group.totals) else "",
    in_days(row.detour_time),
    in_days(row.per_case),
    "{row.quick}",
    row.median.map(in_days) else "",
    row.costliest else "",
  ]
}
