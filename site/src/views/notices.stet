// The warnings and the questions that appear above the board when the setup looks unfinished.
import ../rules/closing_guesses
import ../rules/dead_ends
import ../state/workspace
import ./answer_button { AnswerButton }
import ./words

const most_questions = 5

// A column that a notice asks about, and what it says of that column's cases.
data Question { key column: Int, facts: Text }

pub view Notices() {
  live study = workspace.current

  if @study.columns.is_empty() {
    <p class="alert warning" role="status">"Every column is ignored, so the board is empty."</p>
  } else if @study.process.closing.is_empty() {
    <p class="alert warning" role="status">
      "No column closes a case, so every case counts as open. Choose one from its ⋯ menu."
    </p>
  } else if @study.process.route.last() is some(last) and not @study.process.closes(last) {
    <p class="alert warning" role="status">
      "The route ends at {@study.name(last)}, where cases count as open. Its ⋯ menu changes that."
    </p>
  }
  if not workspace.is_sample { <ClosingGuesses/> }
  <DeadEnds/>
}

// Asks about each column that closes only by a guess, since its cases can count as quick.
view ClosingGuesses() {
  live found = closing_guesses.find(workspace.current)
  live questions =
    @found.map(it => Question { column: it.column, facts: it.cases.with_noun("case", "cases") })

  if @found.is_empty() { return }

  <Notice class="guesses" questions={@questions} closing_label="Confirm">
    <b>"Do these columns close a case? "</b>
    "That's a guess. Until you answer, the cases that end there count as closed, and can be quick. "
    <AnswerButton class="small" on.answer={workspace.confirm_closing(@found.map(it => it.column))}>
      "Confirm all"
    </AnswerButton>
  </Notice>
}

// Asks about each column where the guess that it's open may be wrong.
view DeadEnds() {
  live questions = dead_ends.find(workspace.current).map(it => Question {
    column: it.column,
    facts: "{it.cases.with_noun("case", "cases")}, {words.days(it.time)}",
  })

  if @questions.is_empty() { return }

  <Notice class="dead-ends" questions={@questions} closing_label="Count as closed">
    <b>"Are these cases finished? "</b>
    "Most cases that reach these columns are still there when the log ends. "
    "They count as open, and these days as detours, unless you count them as closed."
  </Notice>
}

// A long list is cut short until she asks for the rest, so that the board stays in sight.
view Notice(questions: [Question], closing_label: Str, children: view(), ...div) {
  var shows_all = false
  live shown = if @shows_all { questions } else { questions.first_items(most_questions) }

  task shorten_for_another_log {
    restart on workspace.source

    @shows_all = false
  }

  <div class="alert warning notice" role="status" ...>
    <p>children()</p>
    <ul>
      for question in @shown {
        <Answers question={question} closing_label={closing_label}/>
      }
    </ul>
    if questions.size > most_questions {
      <button class="link" aria-expanded={@shows_all} on.click={@shows_all = not @shows_all}>
        if @shows_all { "Show fewer" } else { "Show {questions.size - most_questions} more" }
      </button>
    }
  </div>
}

view Answers(question: Question, closing_label: Str) {
  column = workspace.current.columns.get(question.column) else return
  label: HtmlName = "question-{question.column}"

  <li>
    <span id={label}><b>{column.name}</b>": {question.facts}"</span>
    <div class="row">
      <AnswerButton
        class="small"
        aria-describedby={label}
        on.answer={workspace.set_closes(column.key, true)}
      >
        {closing_label}
      </AnswerButton>
      <AnswerButton
        class="small"
        aria-describedby={label}
        on.answer={workspace.set_closes(column.key, false)}
      >
        "Keep open"
      </AnswerButton>
    </div>
  </li>
}
