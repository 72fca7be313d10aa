// Advice that appears above the board when the setup looks unfinished.
import icons { Icon }
import ../rules/dead_ends
import ../rules/synonyms
import ../state/workspace
import ./words

const most_suggestions = 3

pub view Hints() {
  live study = workspace.current
  live suggestions = synonyms.suggest(@study)

  <div class="hints">
    <Icon name={icons.merge}/>
    <span>"Two names for one status? Drag one column's heading onto the other."</span>
    for pair in @suggestions.first_items(most_suggestions) key (pair.from, pair.into) {
      <button class="small" on.click={workspace.merge(pair.from, pair.into)}>
        "Merge “{@study.name(pair.from)}” into “{@study.name(pair.into)}”"
      </button>
    }
  </div>
  if @study.process.closing.is_empty() {
    <p class="alert warning" role="status">
      "No column closes a case, so every case counts as open. Choose one from its ⋯ menu."
    </p>
  } else if @study.process.route.last() is some(last) and not @study.process.closes(last) {
    <p class="alert warning" role="status">
      "The route ends at {@study.name(last)}, where cases count as open. Its ⋯ menu changes that."
    </p>
  }
  <DeadEnds/>
}

// Asks about each column where the guess that it's open may be wrong.
view DeadEnds() {
  live found = dead_ends.find(workspace.current)

  if @found.is_empty() { return }

  <div class="alert warning dead-ends" role="status">
    <p>
      <b>"Are these cases finished? "</b>
      "Most cases that reach these columns are still there when the log ends. "
      "They count as open, and these days as detours, unless you count them as closed."
    </p>
    <ul>
      for dead_end in @found {
        column = workspace.current.columns.get(dead_end.column) else continue
        label: HtmlName = "dead-end-{dead_end.column}"
        <li>
          <span id={label}>
            <b>{column.name}</b>
            ": {dead_end.cases.with_noun("case", "cases")}, {words.days(dead_end.time)}"
          </span>
          <div class="row">
            <button
              class="small"
              aria-describedby={label}
              on.click={workspace.set_closes(column.key, true)}
            >
              "Count as closed"
            </button>
            <button
              class="small"
              aria-describedby={label}
              on.click={workspace.set_closes(column.key, false)}
            >
              "Keep open"
            </button>
          </div>
        </li>
      }
    </ul>
  </div>
}
