// Advice that appears above the board when the setup looks unfinished.
import icons { Icon }
import ../rules/closing_guesses
import ../rules/dead_ends
import ../rules/synonyms
import ../state/workspace
import ./words

const most_suggestions = 3

pub view Hints() {
  live study = workspace.current
  live suggestions = synonyms.suggest(@study)

  <div class="hints">
    <Icon name={icons.merge}/>
    <span>"Two names for one status? Drag one column's heading onto the other."</span>
    for pair in @suggestions.first_items(most_suggestions) key (pair.from, pair.into) {
      <button class="small" on.click={workspace.merge(pair.from, pair.into)}>
        "Merge “{@study.name(pair.from)}” into “{@study.name(pair.into)}”"
      </button>
    }
  </div>
  if @study.process.closing.is_empty() {
    <p class="alert warning" role="status">
      "No column closes a case, so every case counts as open. Choose one from its ⋯ menu."
    </p>
  } else if @study.process.route.last() is some(last) and not @study.process.closes(last) {
    <p class="alert warning" role="status">
      "The route ends at {@study.name(last)}, where cases count as open. Its ⋯ menu changes that."
    </p>
  }
  if not workspace.is_sample { <ClosingGuesses/> }
  <DeadEnds/>
}

// Asks about each column that closes only by a guess, since its cases can count as quick.
view ClosingGuesses() {
  live found = closing_guesses.find(workspace.current)

  if @found.is_empty() { return }

  <div class="alert warning notice guesses" role="status">
    <p>
      <b>"Do these columns close a case? "</b>
      "That's a guess. Until you answer, the cases that end there count as closed, and can be quick. "
      <button class="small" on.click={workspace.confirm_closing(@found.map(it => it.column))}>
        "Confirm all"
      </button>
    </p>
    <ul>
      for guess in @found {
        <Question
          number={guess.column}
          facts={guess.cases.with_noun("case", "cases")}
          closing_label="Confirm"
        />
      }
    </ul>
  </div>
}

// Asks about each column where the guess that it's open may be wrong.
view DeadEnds() {
  live found = dead_ends.find(workspace.current)

  if @found.is_empty() { return }

  <div class="alert warning notice dead-ends" role="status">
    <p>
      <b>"Are these cases finished? "</b>
      "Most cases that reach these columns are still there when the log ends. "
      "They count as open, and these days as detours, unless you count them as closed."
    </p>
    <ul>
      for dead_end in @found {
        <Question
          number={dead_end.column}
          facts="{dead_end.cases.with_noun("case", "cases")}, {words.days(dead_end.time)}"
          closing_label="Count as closed"
        />
      }
    </ul>
  </div>
}

// One column of a notice, with the two answers to whether it closes.
view Question(number: Int, facts: Str, closing_label: Str) {
  column = workspace.current.columns.get(number) else return
  label: HtmlName = "question-{number}"

  <li>
    <span id={label}><b>{column.name}</b>": {facts}"</span>
    <div class="row">
      <button
        class="small"
        aria-describedby={label}
        on.click={workspace.set_closes(column.key, true)}
      >
        {closing_label}
      </button>
      <button
        class="small"
        aria-describedby={label}
        on.click={workspace.set_closes(column.key, false)}
      >
        "Keep open"
      </button>
    </div>
  </li>
}
