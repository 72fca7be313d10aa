// A log that's small enough to work out by hand. It ends on 31 March. The days in each column:
//
//   A  Intake 1, Carrier 3, Decision                                         4 days
//   B  Intake 2, Carrier 1, Info 2, Carrier 3, Info 4, Carrier 6, Decision  18 days
//   C  Intake 5, Carrier 0, Decision, where the last two are tied            5 days
//   D  Intake 2, Decision                                                    2 days
//   E  Intake 1, Provider 7, Decision, where Provider means Carrier          8 days
//   F  Intake 1, still open                                                  1 day
//   G  Intake 2, Carrier 1, Info 8, still open                              11 days
import test_tabs { BrowserTab, css, open_tab }

pub const small_log = """
  Case,Status,Time
  A,Intake,2026-03-01
  A,Carrier,2026-03-02
  A,Decision,2026-03-05
  B,Intake,2026-03-02
  B,Carrier,2026-03-04
  B,Info,2026-03-05
  B,Carrier,2026-03-07
  B,Info,2026-03-10
  B,Carrier,2026-03-14
  B,Decision,2026-03-20
  C,Decision,2026-03-08
  C,Carrier,2026-03-08
  C,Intake,2026-03-03
  D,Intake,2026-03-29
  D,Decision,2026-03-31
  E,Intake,2026-03-10
  E,Provider,2026-03-11
  E,Decision,2026-03-18
  F,Intake,2026-03-30
  G,Intake,2026-03-20
  G,Carrier,2026-03-22
  G,Info,2026-03-23
  """

pub fn paste_log(tab: BrowserTab, text: Str) {
  tab.click("Paste a log")
  tab.paste("Rows of the log", text)
  tab.click("Build the board")
  skip_to_end(tab)
}

pub fn skip_to_end(tab: BrowserTab) { tab.type("Time in the log", "1200") }

pub fn open_log(text: Str = small_log) -> BrowserTab {
  tab = open_tab("/")
  paste_log(tab, text)
  tab
}

// Each column's name, and the number of cases in it.
pub fn lanes(tab: BrowserTab) -> Text {
  counts = tab.texts(css(".lane .count"))
  names = tab.texts(css(".lane h3"))
  List.filled_by(names.size, i => "{names[i]} {counts[i]}").join(", ")
}

// Each row of the table of findings, with a bar between its cells.
pub fn table_rows(tab: BrowserTab) -> List<Text> {
  width = tab.count(css(".findings thead th"))
  cells = tab.texts(css(".findings tbody td, .findings tbody th"))
  cells.chunks(width).map(row => row.join(" | "))
}
