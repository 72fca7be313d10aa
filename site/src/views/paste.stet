// The dialog in which a log is pasted, checked and opened.
import uploads
import widgets/dialog
import ../log/case_numbers
import ../log/chosen_layout { ChosenLayout }
import ../log/date_order
import ../log/field_guess
import ../log/log { Log }
import ../log/preview
import ../log/sheet { Layout, Row }
import ../log/timestamps { DateOrder }
import ../rules/setup { Setup }
import ../state/replay
import ../state/workspace { Source }
import ./words

const example = "Case,Status,Time\nTC-1,Intake,2026-03-02 09:15\nTC-1,With carrier,2026-03-04 14:00"
const skipped_rows_shown = 50

// `start` is the log that's open, if she's reviewing that and not pasting another.
pub view PasteDialog(start: Source?, on.close) {
  var text = start?.text else ""
  var keeps_decisions = true
  var file_problem: Text? = none
  var chosen = start.map(it => ChosenLayout(it.layout, sheet.split(it.text) catch _ {
    panic("only a log that reads can be reviewed")
  }))

  live split = preview.rows_of(@text)
  live rows = if @split is :ready(found) { found } else { [] }
  live layout = @chosen?.layout_for(@rows) else field_guess.layout_of(@rows)
  live attempt = @layout.map(it => preview.log_of(@rows, it))
  live quoted = @layout.map(it => sheet.quoted_rows(@text, @rows, it)) else []
  live is_changed = @text != (start?.text else "") or @layout != start?.layout
  live has_decisions = not workspace.is_sample and workspace.decisions != Setup {}

  action read_file(file: File) {
    restart if running

    contents = await Files.read_text(file)
    @file_problem = if contents is none {
      "That file isn't UTF-8 text. Save it as CSV UTF-8, or copy its cells and paste them."
    } else {
      none
    }

    @text = contents else return
  }

  fn open() {
    fields = @layout else return
    workspace.open(
      Source { text: @text, layout: fields },
      keeps_decisions: @has_decisions and @keeps_decisions,
    )
    replay.introduce()
    on.close()
  }

  // Unlike Cancel, Escape is easily pressed by mistake.
  action escape() {
    skip if running

    if @is_changed
        and not await dialog.confirm(
          "Discard your changes?",
          accept: "Discard",
          decline: "Keep editing",
          is_destructive: true,
        ) {
      return
    }

    await on.close()
  }

  <dialog.AlertDialog class="paste" aria-label="Your log" on.close={escape()}>
    <h2>"Your log"</h2>
    <p class="muted">
      "One row for each change of status, in any order, from a spreadsheet or a CSV file. "
      "It stays in this browser."
    </p>
    <uploads.DropZone on.files={if value.first() is some(file) { read_file(file) }}>
      <textarea
        aria-label="Rows of the log"
        placeholder={example}
        wrap="off"
        spellcheck="false"
        autofocus
        value={edit @text}
        on.input={@file_problem = none}
      ></textarea>
    </uploads.DropZone>
    if @file_problem is some(message) { <Problem message={message}/> }
    if @split is :refused(message) {
      <Problem message={message}/>
    } else if @layout is some(fields) {
      <Fields rows={@rows} layout={fields} on.choose={@chosen = ChosenLayout(value, @rows)}/>
    } else if not @text.is_blank() {
      <Problem message="Each row needs three cells, with commas, tabs or semicolons between them."/>
    }
    match @attempt {
      some(:ready(found)) => <Outlook found={found} quoted={@quoted}/>
      some(:refused(message)) => <Problem message={message}/>
      none => {}
    }
    if start is none and not workspace.is_sample {
      <p class="alert warning">
        "Building the board replaces your saved log, with any rows that you mended there."
      </p>
    }
    if @has_decisions {
      <label>
        <input type="checkbox" checked={edit @keeps_decisions}/>
        "Keep my merges, my route and my closing answers"
      </label>
    }
    <footer>
      <uploads.FileButton
        multiple={false}
        accept=".csv,.tsv,.txt"
        on.files={if value.first() is some(file) { read_file(file) }}
      >
        "Choose a file"
      </uploads.FileButton>
      <button class="ghost end" on.click={on.close()}>"Cancel"</button>
      <button class="primary" disabled={@attempt is not some(:ready(_))} on.click={open()}>
        "Build the board"
      </button>
    </footer>
  </dialog.AlertDialog>
}

view Problem(message: Str) {
  <p class="alert danger" role="alert">{message}</p>
}

view Fields(rows: [Row], layout: Layout, on.choose: Layout) {
  live names =
    List.filled_by(sheet.width(rows), field => "{field + 1}: {rows.first()?.cell(field) else ""}")
  live evidence = date_order.evidence(rows, layout)
  live pair = case_numbers.first_pair(layout.body(rows), layout)

  <div class="fields">
    <FieldChoice
      label="Case number"
      names={@names}
      field={layout.case}
      on.choose={on.choose(Layout { ..layout, case: value })}
    />
    <FieldChoice
      label="Status"
      names={@names}
      field={layout.status}
      on.choose={on.choose(Layout { ..layout, status: value })}
    />
    <FieldChoice
      label="Time"
      names={@names}
      field={layout.time}
      on.choose={on.choose(field_guess.with_time(layout, value, rows))}
    />
    if @names.size > 3 {
      <FieldChoice
        label="Time of day"
        names={@names + ["No other field"]}
        field={layout.clock else @names.size}
        on.choose={on.choose(Layout {
          ..layout,
          clock: if value < @names.size { value } else { none },
        })}
      />
    }
    if @evidence is not :irrelevant {
      <label>
        "Dates"
        <select
          value={layout.date_order}
          on.change={on.choose(Layout { ..layout, date_order: value })}
        >
          for order in DateOrder.all { <option value={order.name}>{order.label}</option> }
        </select>
      </label>
    }
  </div>
  <label>
    <input
      type="checkbox"
      checked={layout.has_header}
      on.change={on.choose(Layout { ..layout, has_header: checked })}
    />
    "The first row is a header"
  </label>
  if @pair is some((first, second)) {
    <label>
      <input
        type="checkbox"
        checked={layout.ignores_capitals}
        on.change={on.choose(Layout { ..layout, ignores_capitals: checked })}
      />
      "“{first}” and “{second}” are one case, like any numbers that differ only in capitals"
    </label>
  }
  if @evidence is :unclear {
    <p class="alert warning">"These dates read both ways, so check whether the day comes first."</p>
  }
}

view FieldChoice(label: Str, names: [Text], field: Int, on.choose: Int) {
  <label>
    {label}
    <select value={field} on.change={on.choose(value)}>
      for number, name in names key number { <option value={number}>{name}</option> }
    </select>
  </label>
}

// `quoted` has the lines that look like rows, but are inside a cell.
view Outlook(found: Log, quoted: [Int]) {
  <p class="alert success" role="status">
    "{found.event_count().with_noun("event", "events")} in {found.cases.size.with_noun("case", "cases")}, "
    "with {found.statuses.size.with_noun("status", "statuses")}, "
    "from {words.date(found.start)} to {words.date(found.end)}."
  </p>
  if found.outlying_entry() is some(entry) {
    <p class="alert warning">
      "Line {entry.line} is dated {words.date(entry.at)}, beyond a gap of over six months in the log. "
      "Check its year, since a wrong one distorts the paths and the days."
    </p>
  }
  if quoted.first() is some(line) {
    <p class="alert warning">
      "Line {line} looks like a row, but isn't read, since a quote above it begins a cell of several lines. "
      if quoted.size > 1 { "There are {quoted.size.with_commas()} such lines. " }
      "If it is a row, remove that quote and the next."
    </p>
  }
  if not found.skipped.is_empty() {
    <div class="alert warning skipped">
      <p>"{found.skipped.size.with_noun("row", "rows")} will be left out, unless mended above."</p>
      <ul>
        for row in found.skipped.first_items(skipped_rows_shown) {
          <li>"Line {row.line}: {preview.explain(row.fault)}."</li>
        }
      </ul>
    </div>
  }
}
