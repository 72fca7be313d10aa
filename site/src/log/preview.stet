// Says what would come of opening some pasted text, in words for the person who pasted it.
import ./log { Fault, Log }
import ./sheet { Layout, Row }

pub type Attempt<T> = ready(T) | refused(Text)

pub fn rows_of(text: Str) -> Attempt<List<Row>> {
  :ready(sheet.split(text) catch e {
    return :refused("Line {e.line} can't be read: {e.kind.message()}.")
  })
}

pub fn log_of(rows: [Row], layout: Layout) -> Attempt<Log> {
  if Set.of([layout.case, layout.status, layout.time]).size < 3 {
    return :refused("The case number, the status and the time have to be three different fields.")
  }

  :ready(log.read(rows, layout) catch problem {
    return :refused(match problem {
      :no_events => "No row has a case number, a status and a time such as 2026-03-09 14:05."
      :too_long => "These cases span too many centuries to add up. Is a year mistyped?"
      :too_many_statuses(count) => "That's {count.with_commas()} different statuses, and the board has room for {log.max_statuses}. Is the right field chosen?"
    })
  })
}

pub fn explain(fault: Fault) -> Text {
  match fault {
    :no_case => "it has no case number"
    :no_status => "it has no status"
    :bad_time("") => "it has no time"
    :bad_time(text) => "“{text.first_chars(40)}” isn't a time"
  }
}
