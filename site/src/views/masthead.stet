// The title, what's known about the open log, and the ways to open another.
import icons { Icon }
import widgets/dialog
import ../state/workspace { Source }
import ./paste { PasteDialog }
import ./words

type Opening = nothing | another | review

pub view Masthead() {
  var opening = Opening.nothing
  live study = workspace.current
  live skipped = workspace.current_log.skipped.size

  <header class="masthead">
    <hgroup>
      <h1>"How complaints " <em>"really"</em> " travel"</h1>
      <p class="tagline">
        "A board built from the log itself, with the loops and shortcuts that the official process leaves out."
      </p>
      <p class="about">
        if workspace.is_sample { "An invented sample: " } else { "Your log: " }
        "{@study.journeys.size.with_noun("case", "cases")}, "
        "{words.date(@study.start)} to {words.date(@study.end)}"
        if @skipped > 0 {
          <span class="warning">", {@skipped.with_noun("row", "rows")} left out"</span>
        }
      </p>
    </hgroup>
    <div class="row">
      <button
        class="ghost icon"
        aria-label="Undo"
        data-tip="Undo"
        disabled={not workspace.can_undo}
        on.click={workspace.undo_last()}
      >
        <Icon name={icons.undo_2}/>
      </button>
      <button
        class="ghost icon"
        aria-label="Redo"
        data-tip="Redo"
        disabled={not workspace.can_redo}
        on.click={workspace.redo_last()}
      >
        <Icon name={icons.redo_2}/>
      </button>
      if not workspace.is_sample {
        <button class="ghost" on.click={@opening = :review}>"Review the log"</button>
        <button class="ghost" on.click={forget()}>"Forget it"</button>
      }
      <button class="primary" on.click={@opening = :another}>
        <Icon name={icons.clipboard_paste}/>"Paste a log"
      </button>
    </div>
  </header>
  if workspace.has_save_failed {
    <p class="alert warning" role="alert">
      "This browser couldn't save your work, so a reload will lose it."
    </p>
  }
  if @opening != :nothing {
    <PasteDialog
      start={if @opening == :review { workspace.source } else { none }}
      on.close={@opening = :nothing}
    />
  }
}

action forget() {
  skip if running

  detail =
    "The log, your merges and your route are erased from this browser, and the sample comes back."
  if await dialog.confirm(
    "Forget this log?",
    detail: detail,
    accept: "Forget",
    is_destructive: true,
  ) {
    workspace.open(none)
  }
}
