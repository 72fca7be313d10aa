// Says how to merge two columns, and suggests the pairs that may be two names for one status.
import icons { Icon }
import ../rules/synonyms
import ../state/workspace
import ./answer_button { AnswerButton }

const most_suggestions = 3

pub view MergeHints() {
  live study = workspace.current
  live suggestions = synonyms.suggest(@study)

  <div class="hints">
    <Icon name={icons.merge}/>
    <span>"Two names for one status? Drag one column's heading onto the other."</span>
    for pair in @suggestions.first_items(most_suggestions) key (pair.from, pair.into) {
      <AnswerButton class="small" on.answer={workspace.merge(pair.from, pair.into)}>
        "Merge “{@study.name(pair.from)}” into “{@study.name(pair.into)}”"
      </AnswerButton>
    }
  </div>
}
