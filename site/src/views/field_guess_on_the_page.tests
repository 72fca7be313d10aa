// Logs with a field that could be mistaken for the case number, the status or the time.
import test_tabs { BrowserTab, css, open_tab }
import ./fixture { build, case_row, draw_route, figures, in_march, open_log, open_routed, typed }

with test_tabs

fn two_cases(first: Str, second: Str) -> List<Text> {
  text = in_march(first, [("Intake", 1), ("Sent", 2), ("Decision", 5)])
    + in_march(second, [("Intake", 6), ("Sent", 7), ("Decision", 9)])
  text.lines().map(line => Text(line))
}

test "the provider, the type, a phone or the officer isn't taken for the case number" {
  header = each(
    "No,Status,Time,Provider",
    "Reference,Status,Time,Complaint type",
    "ID,Status,Time,Phone number",
    "Case officer,Case number,Status,Time",
  )
  rows = two_cases("1", "2")
    .map(row => if header.starts_with("Case officer") { "Vela,{row}" } else { "{row},Vela" })
  tab = open_routed("{header}\n{rows.join("\n")}")
  expect tab.has_text(css(".about"), ": 2 cases,")
    and figures(tab) == ["100%", "0", "2", "3.5", "0"]
}

test "nor is an ID that only numbers the rows" {
  rows = two_cases("K-1", "K-2")
  tab = open_routed(
    "ID,Case key,Status,Time\n" + List.filled_by(6, i => "{i + 1},{rows[i]}").join("\n")
  )
  expect tab.texts(css(".case-card .id")) == ["K-1", "K-2"]
}

fn received(case: Int) -> Text { "2026-01-{(case % 28 + 1).zero_pad(2)}" }

test "Date received isn't taken for the time, though a case's rows are far apart" {
  var text = "Case,Status,Status date,Date received\n"
  for case in 1..=200 { text.add("{case},Decision,2026-03-31,{received(case)}\n") }
  for case in 1..=200 {
    text.add("{case},Intake,{received(case)},{received(case)}\n")
  }

  expect figures(open_log(text))[2..] == ["0", "76", "0"]
}

test "nor is it when one time is blank, and that row is left out" {
  var text = "Case,Status,Time,Date received\n"
  for case in 1..=60 {
    sent = if case == 7 { "" } else { "2026-02-10 10:00" }
    text.add("{case},Intake,{received(case)} 09:00,{received(case)}\n")
    text.add("{case},Sent,{sent},{received(case)}\n")
    text.add("{case},Decision,2026-03-31 11:00,{received(case)}\n")
  }

  tab = open_tab("/")
  tab.click("Paste a log")
  tab.paste("Rows of the log", text)
  expect tab.value("Time") == "2" and tab.texts(css(".skipped li")) == ["Line 21: it has no time."]
  build(tab)
  draw_route(tab, ["Intake", "Sent", "Decision"])
  expect tab.is_visible("59 of 60 closed cases") and figures(tab)[2..] == ["0", "76.6", "0"]
}

// Each row has the status before its own too.
fn with_old_statuses(case: Str, events: [(Str, Int)]) -> Text {
  List
    .filled_by(events.size, i => {
      before = if i == 0 { "New" } else { events[i - 1].0 }
      in_march("{case},{before}", [events[i]])
    })
    .join("")
}

test "the new status is taken, and not the old one" {
  tab = open_routed(
    "Case,{each("Old status,New status", "From status,To status")},Time\n"
      + with_old_statuses("A", [("Intake", 1), ("Sent", 2), ("Decision", 21)])
      + with_old_statuses("B", [("Intake", 1), ("Sent", 2), ("Decision", 5), ("Reopened", 9)])
      + with_old_statuses("C", [("Intake", 1), ("Sent", 3), ("Decision", 31)])
  )
  expect figures(tab) == ["100%", "22", "0", "25", "0"] and tab.is_visible("2 of 2 closed cases")
  expect case_row(tab, "B") == "B | Intake → Sent → Decision → Reopened | Open | 22 | 30 so far"
}

test "the step is taken, and not a status that never changes" {
  (name, value) = each(("Current status", "Closed"), ("State", "TX"))
  steps = [("Intake", 1), ("Sent", 2), ("Intake", 3), ("Sent", 5), ("Decision", 9)]
  tab = open_log("Case,{name},Step,Time\n{in_march("A,{value}", steps)}")
  expect tab.texts(css(".lane h3")) == ["Intake", "Sent", "Decision"]
  draw_route(tab, ["Intake", "Sent", "Decision"])
  expect case_row(tab, "A") == "A | Intake → Sent → Intake → Sent → Decision | Closed | 6 | 8"
}

const audit_log = """
  Provider,No,Date received,Old status,New status,Date,Clock
  Vela,1,2026-03-01,New,Intake,2026-03-01,09:00
  Vela,1,2026-03-01,Intake,Sent,2026-03-02,09:00
  Vela,1,2026-03-01,Sent,Decision,2026-03-21,21:00
  Vela,2,2026-03-03,New,Intake,2026-03-03,09:00
  Vela,2,2026-03-03,Intake,Sent,,
  Vela,2,2026-03-03,Sent,Decision,2026-03-06,21:00
  """

// The headers of the fields that the dialog has for the case number, the status, the time and the
// time of day.
fn audit_fields(tab: BrowserTab) -> List<Text> {
  headers = audit_log.lines()[0].split(',').list()
  ["Case number", "Status", "Time", "Time of day"].map(
    list => Text(headers[tab.value(list).to_int() else panic("a field has a number")])
  )
}

test "every field is found in a log that has a rival for each" {
  set_time_limit(120s)
  tab = typed(audit_log)
  expect audit_fields(tab) == ["No", "New status", "Date", "Clock"]
  expect tab.texts(css(".skipped li")) == ["Line 6: it has no time."]
  build(tab)
  draw_route(tab, ["Intake", "Sent", "Decision"])
  expect case_row(tab, "1") == "1 | Intake → Sent → Decision | Closed | 0 | 20.5"
  expect case_row(tab, "2") == "2 | Intake → Decision | Probably closed | 0 | 3.5"
  expect figures(tab)[2..4] == ["0", "12"]
}

test "her choice of the old status overrules the guess, through a mended row and a reload" {
  set_time_limit(120s)
  tab = typed(audit_log)
  tab.type("Status", "4: Old status")
  tab.type("Rows of the log", audit_log.replace("Sent,,", "Sent,2026-03-04,09:00"))
  build(tab)
  tab.reload()
  expect tab.texts(css(".lane h3")) == ["New", "Intake", "Sent"]
  expect tab.is_visible("leaving out 2 open cases") and tab.has_text(css(".figures"), "of 39 days")
  tab.click("Review the log")
  expect audit_fields(tab) == ["No", "Old status", "Date", "Clock"]
}
