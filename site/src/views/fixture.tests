// A log that's small enough to work out by hand. It ends on 31 March. The days in each column:
//
//   A  Intake 1, Carrier 3, Decision                                         4 days
//   B  Intake 2, Carrier 1, Info 2, Carrier 3, Info 4, Carrier 6, Decision  18 days
//   C  Intake 5, Carrier 0, Decision, where the last two are tied            5 days
//   D  Intake 2, Decision                                                    2 days
//   E  Intake 1, Provider 7, Decision, where Provider means Carrier          8 days
//   F  Intake 1, still open                                                  1 day
//   G  Intake 2, Carrier 1, Info 8, still open                              11 days
import test_tabs { BrowserTab, css, open_tab, role }

pub const small_log = """
  Case,Status,Time
  A,Intake,2026-03-01
  A,Carrier,2026-03-02
  A,Decision,2026-03-05
  B,Intake,2026-03-02
  B,Carrier,2026-03-04
  B,Info,2026-03-05
  B,Carrier,2026-03-07
  B,Info,2026-03-10
  B,Carrier,2026-03-14
  B,Decision,2026-03-20
  C,Decision,2026-03-08
  C,Carrier,2026-03-08
  C,Intake,2026-03-03
  D,Intake,2026-03-29
  D,Decision,2026-03-31
  E,Intake,2026-03-10
  E,Provider,2026-03-11
  E,Decision,2026-03-18
  F,Intake,2026-03-30
  G,Intake,2026-03-20
  G,Carrier,2026-03-22
  G,Info,2026-03-23
  """

// Leaves the dialog open, with this text in it.
pub fn typed(text: Str) -> BrowserTab {
  tab = open_tab("/")
  tab.click("Paste a log")
  tab.type("Rows of the log", text)
  tab
}

// Builds the board from what's in the dialog, and skips to the end of the replay.
pub fn build(tab: BrowserTab) {
  tab.click("Build the board")
  tab.type("Time in the log", "1200")
}

pub fn paste_log(tab: BrowserTab, text: Str) {
  tab.click("Paste a log")
  tab.paste("Rows of the log", text)
  build(tab)
}

pub fn open_log(text: Str = small_log) -> BrowserTab {
  tab = open_tab("/")
  paste_log(tab, text)
  tab
}

pub fn open_routed(text: Str) -> BrowserTab {
  tab = open_log(text)
  draw_route(tab, ["Intake", "Sent", "Decision"])
  tab
}

// A case's rows, from its statuses and their dates in March 2026.
pub fn in_march(case: Str, events: [(Str, Int)]) -> Text {
  events.map(((status, date)) => "{case},{status},2026-03-{date.zero_pad(2)}\n").join("")
}

// A case that goes through Intake and Carrier to this status.
pub fn ending_in(case: Str, status: Str, date: Int = 5) -> Text {
  in_march(case, [("Intake", 1), ("Carrier", 2), (status, date)])
}

// Opens these rows beside a case A, which keeps to the route and ends the log on 31 March. The
// route is drawn, and isn't left to the guess.
pub fn open_march(rows: Str) -> BrowserTab {
  steady = in_march("A", [("Intake", 1), ("Carrier", 2), ("Decision", 31)])
  tab = open_log("Case,Status,Time\n{steady}{rows}")
  draw_route(tab, ["Intake", "Carrier", "Decision"])
  tab
}

// Five cases with a carrier and a category. The log ends on 31 March.
//
//   A  Northline  Billing  Intake 1, Sent 3, Decision                    4 days
//   B  Vela       Billing  Intake 1, Sent 2, Info 3, Sent 14, Decision  20 days, 17 on a detour
//   C  Vela       Outage   Intake 1, Sent 2, Intake 1, Sent 25, open    29 days, 26 on a detour
//   D  Northline  Outage   Intake 3 from February, Sent 29, Decision    32 days
//   E             Billing  Intake 2, Decision                            2 days
pub const carrier_log = """
  Case,Status,Time,Carrier,Category
  A,Intake,2026-03-01,Northline,Billing
  A,Sent,2026-03-02,Northline,Billing
  A,Decision,2026-03-05,Northline,Billing
  B,Intake,2026-03-01,Vela,Billing
  B,Sent,2026-03-02,Vela,Billing
  B,Info,2026-03-04,Vela,Billing
  B,Sent,2026-03-07,Vela,Billing
  B,Decision,2026-03-21,Vela,Billing
  C,Intake,2026-03-02,Vela,Outage
  C,Sent,2026-03-03,Vela,Outage
  C,Intake,2026-03-05,Vela,Outage
  C,Sent,2026-03-06,Vela,Outage
  D,Intake,2026-02-27,Northline,Outage
  D,Sent,2026-03-02,Northline,Outage
  D,Decision,2026-03-31,Northline,Outage
  E,Intake,2026-03-10,,Billing
  E,Decision,2026-03-12,,Billing
  """

// Opens that log with these rows after it, and draws its route.
pub fn open_carriers(rows: Str = "") -> BrowserTab { open_routed("{carrier_log}\n{rows}") }

// Adds these stops to a new route, and leaves it unfinished.
pub fn begin_route(tab: BrowserTab, stops: [Str]) {
  tab.press_in(css(".route-bar .sample-card"), "enter")
  for i, name in stops { tab.click("Add {name} as stop {i + 1}") }
}

pub fn draw_route(tab: BrowserTab, stops: [Str]) {
  begin_route(tab, stops)
  tab.click("Use this route")
}

// Picks an item from a column's menu.
pub fn use_menu(tab: BrowserTab, column: Str, item: Str) {
  tab.click("Change {column}")
  tab.click(item)
}

// The share that kept to the route, the detour days, the quick cases, the median and the ties.
pub fn figures(tab: BrowserTab) -> List<Text> { tab.texts(css(".figure")) }

// What “Are these cases finished?” says of each column that it names.
pub fn dead_end_notice(tab: BrowserTab) -> List<Text> { tab.texts(css(".dead-ends li span")) }

// The same, for “Do these columns close a case?”.
pub fn closing_guess_notice(tab: BrowserTab) -> List<Text> { tab.texts(css(".guesses li span")) }

// Each column's name, and the number of cases in it.
pub fn lanes(tab: BrowserTab) -> Text {
  counts = tab.texts(css(".lane .count"))
  names = tab.texts(css(".lane h3"))
  List.filled_by(names.size, i => "{names[i]} {counts[i]}").join(", ")
}

// Each row of the table of findings, with a bar between its cells.
pub fn table_rows(tab: BrowserTab) -> List<Text> {
  width = tab.count(css(".findings thead th"))
  cells = tab.texts(css(".findings tbody td, .findings tbody th"))
  cells.chunks(width).map(row => row.join(" | "))
}

// One case's row in the table of cases.
pub fn case_row(tab: BrowserTab, case: Str) -> Text {
  tab.click(role(:tab, "Cases"))
  table_rows(tab).first_where(row => row.starts_with("{case} |")) else panic("no case {case}")
}

pub fn compare_by(tab: BrowserTab, field: Str) {
  tab.click(role(:tab, "Compare"))
  tab.type("Group by", field)
}

pub fn choose_group(tab: BrowserTab, field: Str, group: Str) {
  compare_by(tab, field)
  tab.click(css("tbody .row-link", text: group))
}

// Each group's name, and the number of cases in it.
pub fn group_sizes(tab: BrowserTab) -> Text {
  table_rows(tab).map(row => row.split_text(" | ").list()[..2].join(" ")).join(", ")
}

// Downloads the table of findings, and returns the file's lines.
pub fn downloaded(tab: BrowserTab) -> List<Text> {
  tab.click("Download CSV")
  file = tab.downloads().last() else panic("nothing was downloaded")
  text = file.text()
  (text.strip_prefix("\u{feff}") else text[..]).lines().map(line => Text(line))
}
