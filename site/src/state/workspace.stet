// The log that's open, and what has been decided about it. Both are kept in this browser.
import json { Json }
import storage
import extra/undo
import ../log/case_fields { Field }
import ../log/field_guess
import ../log/log { Log }
import ../log/sample
import ../log/sheet { Layout }
import ../rules/ignoring
import ../rules/setup { Setup }
import ../rules/study

pub type QuickDays = Int where 0 <= it <= 9999, "Enter a whole number of days, up to 9999."

pub data Source { text: Text, layout: Layout }
Source is Json

data SavedLog { source: Source? = none }
SavedLog is Json

// These are saved apart, so that a merge doesn't write the whole log again.
live saved_log =
  storage.slot("log", SavedLog {}, shows_notice: false, on.outside_change: @history.clear())

live saved_setup =
  storage.slot("setup", Setup {}, shows_notice: false, on.outside_change: @history.clear())

live saved_quick_days = storage.slot<QuickDays>("quick-days", 14, shows_notice: false)

var history = undo.History<Setup>.new()

// Building the same log again leaves `source` as it was, but changes this.
pub var boards_opened = 0

pub live can_undo = @history.can_undo()
pub live can_redo = @history.can_redo()
pub live source = @saved_log.value.source
pub live decisions = @saved_setup.value.with_plain_keys()
pub live quick_days = @saved_quick_days.value
pub live has_save_failed = @saved_log.has_failed or @saved_setup.has_failed

live own_log = if @source is some(pasted) { read(pasted) } else { none }
pub live is_sample = @own_log is none
pub live current_log = @own_log else (read(sample_source()) else panic("the sample has events"))
pub live current = study.of(@current_log, @decisions)

// The rows that `current` was measured from, which only a case's history needs.
pub live counted_log = ignoring.counted(@current_log, @decisions)

// The rows are split again for this, so that a large log doesn't pay until its fields are wanted.
pub live other_fields: List<Field> = {
  shown = if @source is some(pasted) and not @is_sample { pasted } else { sample_source() }
  rows = sheet.split(shown.text) catch _ { panic("the log was read from this text") }
  case_fields.others(@current_log, rows, shown.layout)
}

// All that the cases can be grouped by.
pub live fields = @other_fields + [case_fields.month_opened(@current_log)]

// With no source, this goes back to the sample.
pub fn open(pasted: Source?, keeps_decisions: Bool = false) {
  if not keeps_decisions { @saved_setup.set(Setup {}) }
  @saved_log.set(SavedLog { source: pasted })
  @history.clear()
  @boards_opened += 1
}

pub fn merge(from: Int, into: Int) {
  decide(it => it.merge(@current.columns[from].key, @current.columns[into].key))
}

pub fn separate(status: Str) { decide(it => it.separate(status)) }

pub fn ignore(column: Str) { decide(it => it.ignore(column)) }

pub fn count_again(column: Str) { decide(it => it.count_again(column)) }

pub fn set_closes(column: Str, closes: Bool) { decide(it => it.closes[column] = closes) }

// This is one step for Undo, however many columns there are.
pub fn confirm_closing(columns: [Int]) {
  decide(it => {
    for column in columns { it.closes[@current.columns[column].key] = true }
  })
}

pub fn set_route(columns: [Text]) { decide(it => it.route = columns.list()) }

pub fn set_quick_days(days: QuickDays) { @saved_quick_days.set(days) }

pub fn undo_last() {
  var next = copy @decisions
  if @history.undo(edit next) { @saved_setup.set(next) }
}

pub fn redo_last() {
  var next = copy @decisions
  if @history.redo(edit next) { @saved_setup.set(next) }
}

fn decide(change: fn(edit Setup)) {
  var next = copy @decisions
  change(edit next)
  if next == @decisions { return }
  @history.record(@decisions)
  @saved_setup.set(next)
}

// Only a log that reads is saved, but what's saved may have been changed by hand.
fn read(pasted: Source) -> Log? {
  log.read(sheet.split(pasted.text), pasted.layout) catch _ { return none }
}

fn sample_source() -> Source {
  rows = sheet.split(sample.text) catch _ { panic("the sample is well formed") }
  layout = field_guess.layout_of(rows) else panic("the sample has its fields")
  Source { text: sample.text, layout }
}
