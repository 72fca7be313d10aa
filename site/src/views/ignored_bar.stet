// Says which columns are ignored, and lets each be counted again.
import icons { Icon }
import ../rules/ignoring
import ../state/workspace

pub view IgnoredBar() {
  live ignored = ignoring.ignored_columns(workspace.current_log, workspace.decisions)
  live unplaced = workspace.current.journeys.count(journey => journey.visits.is_empty())

  if @ignored.is_empty() { return }

  <div id="ignored" class="ignored-bar" role="status" tabindex="-1">
    <p><Icon name={icons.eye_off}/>"Ignored"</p>
    <ul>
      for place, column in @ignored {
        label: HtmlName = "ignored-{place}"
        <li>
          <span id={label}>"{column.name}: {column.rows.with_noun("row", "rows")}"</span>
          <button
            class="small"
            aria-describedby={label}
            on.click={workspace.count_again(column.key)}
          >
            "Count again"
          </button>
        </li>
      }
    </ul>
    if @unplaced > 0 {
      <p class="unplaced">
        "{@unplaced.with_noun("case has", "cases have")} only ignored rows, and no card."
      </p>
    }
  </div>
}
