// Says which columns are ignored, and lets each be counted again.
import icons { Icon }
import ../rules/ignoring
import ../rules/totals
import ../state/grouping
import ../state/workspace
import ./answer_button { AnswerButton }
import ./words

pub view IgnoredBar() {
  live ignored = ignoring.ignored_columns(workspace.current_log, workspace.decisions)
  live in_no_column = workspace.current.journeys.count(journey => journey.has_only_ignored_rows())

  if @ignored.is_empty() { return }

  <div id="ignored" class="ignored-bar" role="status" tabindex="-1">
    <p><Icon name={icons.eye_off}/>"Ignored"</p>
    <ul>
      for place, column in @ignored {
        label: HtmlName = "ignored-{place}"
        <li>
          <span id={label}>"{column.name}: {column.rows.with_noun("row", "rows")}"</span>
          <AnswerButton
            class="small"
            aria-describedby={label}
            on.answer={workspace.count_again(column.key)}
          >
            "Count again"
          </AnswerButton>
        </li>
      }
    </ul>
    if @in_no_column > 0 {
      <p class="unplaced">
        "{@in_no_column.with_noun("case has", "cases have")} only ignored rows, and no card. "
        "That's {words.days(totals.time_in_no_column(workspace.current.journeys))} in no column, "
        if grouping.choices.is_empty() {
          "which the total includes."
        } else {
          "of which your groups' total includes {words.day_number(totals.time_in_no_column(grouping.journeys))}."
        }
      </p>
    }
  </div>
}
