// Advice that appears above the board when the setup looks unfinished.
import icons { Icon }
import ../rules/synonyms
import ../state/workspace

const most_suggestions = 3

pub view Hints() {
  live study = workspace.current
  live suggestions = synonyms.suggest(@study)

  <div class="hints">
    <Icon name={icons.merge}/>
    <span>"Two names for one status? Drag one column's heading onto the other."</span>
    for pair in @suggestions.first_items(most_suggestions) key (pair.from, pair.into) {
      <button class="small" on.click={workspace.merge(pair.from, pair.into)}>
        "Merge “{@study.name(pair.from)}” into “{@study.name(pair.into)}”"
      </button>
    }
  </div>
  if @study.process.closing.is_empty() {
    <p class="alert warning" role="status">
      "No column closes a case, so every case counts as open. Choose one from its ⋯ menu."
    </p>
  } else if @study.process.route.last() is some(last) and not @study.process.closes(last) {
    <p class="alert warning" role="status">
      "The route ends at {@study.name(last)}, where cases count as open. Its ⋯ menu changes that."
    </p>
  }
}
