import test_tabs { BrowserTab, css, open_blank_tab, open_tab, role }
import ./fixture {
  begin_route, case_row, choose_group, closing_guess_notice, compare_by, dead_end_notice,
  downloaded, draw_route, figures, group_sizes, in_march, lanes, open_log, open_routed, paste_log,
  table_rows, use_menu,
}

with test_tabs

const header = "Case,Status,Time,Carrier\n"
const route = ["Intake", "Sent", "Decision"]

fn with_carrier(case: Str, carrier: Str, events: [(Str, Int)]) -> Text {
  in_march(case, events).replace("\n", ",{carrier}\n")
}

fn case_a() -> Text {
  with_carrier("A", "Northline", [("Intake", 1), ("Sent", 2), ("Note", 4), ("Decision", 8)])
}

// Case A's rows, and then four cases with notes among their moves. The log ends on 31 March.
fn noted_log(a: Str) -> Text {
  b = [("Intake", 1), ("Note", 2), ("Sent", 3), ("Note", 5), ("Sent", 9), ("Decision", 21)]
  c = [("Intake", 2), ("Sent", 3), ("Info", 5), ("Note", 6), ("Sent", 9), ("Decision", 31)]
  d = [("Intake", 10), ("Sent", 12), ("Note", 12), ("Decision", 15)]
  e = [("Intake", 20), ("Note", 21), ("Sent", 25)]
  header
    + a
    + with_carrier("B", "Vela", b)
    + with_carrier("C", "Vela", c)
    + with_carrier("D", "Northline", d)
    + with_carrier("E", "Northline", e)
}

// Opens that log with these rows after it, and draws its route.
fn open_noted(rows: Str = "") -> BrowserTab { open_routed(noted_log(case_a()) + rows) }

fn line(tab: BrowserTab) -> List<Text> { tab.texts(css(".ignored-bar li span")) }

fn unplaced(tab: BrowserTab) -> Text { tab.texts(css(".unplaced")).join("") }

fn kept(tab: BrowserTab) -> Text { tab.texts(css(".detail"))[0] }

// Each column's name and its days.
fn days(tab: BrowserTab) -> Text {
  (names, footers) = (tab.texts(css(".lane h3")), tab.texts(css(".lane footer")))
  List.filled_by(names.size, i => "{names[i]} {footers[i].cut(' ').0}").join(", ")
}

fn stops(tab: BrowserTab) -> List<Text> { tab.texts(css(".route-bar .stop")) }

fn menu(tab: BrowserTab, column: Str) -> List<Text> {
  tab.click("Change {column}")
  items = tab.texts(css(`[role="menuitem"]`))
  tab.press("escape")
  items
}

fn can_ignore(tab: BrowserTab, column: Str) -> Bool { menu(tab, column).has("Ignore this column") }

test "ignoring Note changes the figures, and its days count where the cases were" {
  tab = open_noted()
  expect kept(tab) == "0 of 4 closed cases" and figures(tab)[1] == "51" and figures(tab)[4] == "1"
  expect tab.count(css(".ignored-bar")) == 0
  use_menu(tab, "Note", "Ignore this column")
  expect line(tab) == ["Note: 6 rows"] and figures(tab) == ["75%", "26", "2", "13.5", "0"]
  expect tab.texts(css(".detail"))[..2] == ["3 of 4 closed cases", "36% of 72 days · see where"]
  expect days(tab) == "Intake 11, Sent 57, Info 4, Decision 0"
  expect tab.texts(css(".about")) == ["Your log: 5 cases, 1 Mar 2026 to 31 Mar 2026"]
}

test "the findings, a history and the Cases file follow" {
  tab = open_noted()
  use_menu(tab, "Note", "Ignore this column")
  expect table_rows(tab) == ["Sent → Info → Sent | Loop | 1 | 1 | 26 36%"]
  tab.click("Repeated handoffs")
  expect tab.is_visible("No case made the same handoff twice.")
  tab.click("Paths")
  expect table_rows(tab).size == 3
  tab.click("Intake → Sent → Decision")
  expect tab.texts(css(".case-card .id")) == ["A", "B", "D"]
  tab.click(role(:tab, "Cases"))
  expect downloaded(tab).has("B,Intake > Sent > Decision,Closed,Certain,0,20,Vela")
  tab.click("B")
  expect tab.texts(css(".case li .stop")) == ["Intake", "Sent", "Decision"]
  expect tab.texts(css(".case .length")) == ["2 d", "18 d", "0 min"]
  expect tab.texts(css(".case li small"))[1] == "3 Mar 2026, 00:00 · line 8 · line 10"
}

test "so do the arrows and the replay" {
  tab = open_noted()
  use_menu(tab, "Note", "Ignore this column")
  expect tab.count(css(".arrow")) == 4
  expect tab.is_visible(css(`[aria-label="Intake to Sent: 5 moves"]`))
  tab.type("Time in the log", "220")
  expect tab.texts(css(".clock")) == ["6 Mar 2026, 12:00"]
  expect lanes(tab) == "Intake 0, Sent 2, Info 1, Decision 0"
}

test "ignoring and counting again are each one step for Undo, and outlast a reload" {
  tab = open_noted()
  use_menu(tab, "Note", "Ignore this column")
  use_menu(tab, "Info", "Ignore this column")
  expect line(tab) == ["Note: 6 rows", "Info: 1 row"] and kept(tab) == "4 of 4 closed cases"
  expect tab.is_visible("No case took a detour.") and days(tab) == "Intake 11, Sent 61, Decision 0"
  tab.click("Undo")
  expect line(tab) == ["Note: 6 rows"] and figures(tab)[1] == "26"
  tab.reload()
  expect line(tab) == ["Note: 6 rows"] and figures(tab)[1] == "26"
  tab.click("Count again")
  expect figures(tab)[1] == "51" and figures(tab)[4] == "1" and tab.count(css(".ignored-bar")) == 0
  tab.click("Undo")
  expect line(tab) == ["Note: 6 rows"] and figures(tab)[1] == "26"
}

test "each column is counted again by its own button, and then the page is as it was" {
  tab = open_noted()
  before = tab.screen()
  for column in ["Note", "Info"] { use_menu(tab, column, "Ignore this column") }
  tab.click(css(".ignored-bar li:first-child button"))
  expect line(tab) == ["Info: 1 row"]
  tab.click("Count again")
  expect tab.screen() == before
}

test "a stop can be ignored on a guessed route, but not on one that she has drawn or is drawing" {
  tab = open_log(noted_log(case_a()))
  expect stops(tab) == ["Intake", "Sent", "Note", "Decision"]
  expect route.all(stop => can_ignore(tab, stop))
  use_menu(tab, "Note", "Ignore this column")
  expect stops(tab) == ["Intake", "Sent", "Decision"]
  draw_route(tab, route)
  expect not route.any(stop => can_ignore(tab, stop)) and can_ignore(tab, "Info")
  begin_route(tab, ["Info"])
  expect not can_ignore(tab, "Info") and not can_ignore(tab, "Intake")
}

test "an ignored column leaves the notices and the hints, and can't be a stop or be merged into" {
  tab = open_noted(
    in_march("F", [("Intake", 1), ("Withdrawn", 2)]) + in_march("G", [("Intake", 1), ("Parked", 2)])
  )
  expect closing_guess_notice(tab).has("Withdrawn: 1 case")
    and dead_end_notice(tab) == ["Parked: 1 case, 29 days"]
  use_menu(tab, "Withdrawn", "Count cases here as open")
  expect tab.texts(css(".hints button")) == ["Merge “Parked” into “Withdrawn”"]
  tab.click("Undo")
  for column in ["Withdrawn", "Parked", "Note"] { use_menu(tab, column, "Ignore this column") }
  expect closing_guess_notice(tab) == ["Decision: 4 cases"] and dead_end_notice(tab).is_empty()
  expect tab.count(css(".hints button")) == 0
  expect menu(tab, "Info").filter(item => item.starts_with("Merge"))
    == route.map(stop => "Merge into {stop}")
  begin_route(tab, [])
  expect tab.count(css(".stop-slot")) == 4
}

test "ignoring covers the statuses that are merged in, and they come back as one column" {
  f = [("Intake", 1), ("Comment", 2), ("Sent", 4), ("Decision", 6)]
  tab = open_noted(with_carrier("F", "Vela", f))
  use_menu(tab, "Comment", "Merge into Note")
  use_menu(tab, "Note", "Ignore this column")
  expect line(tab) == ["Note: 7 rows"] and kept(tab) == "4 of 5 closed cases"
  expect figures(tab)[2..4] == ["3", "7"]
  tab.click("Count again")
  names = tab.texts(css(".lane h3"))
  expect names.sorted() == ["Decision", "Info", "Intake", "Note", "Sent"]
  expect tab.texts(css(".lane .role"))[names.find("Note") else -1] == "Off route · 2 names"
}

test "her choice of a group outlasts both, and an ignored row still gives a carrier" {
  a = in_march("A", [("Intake", 1), ("Sent", 2), ("Decision", 8)])
  tab = open_routed(noted_log(a + with_carrier("A", "Northline", [("Note", 4)])))
  choose_group(tab, "Carrier", "Vela")
  use_menu(tab, "Note", "Ignore this column")
  expect tab.is_visible("Remove Carrier: Vela") and line(tab) == ["Note: 6 rows"]
  expect kept(tab) == "1 of 2 closed cases" and figures(tab)[1] == "26"
  expect group_sizes(tab) == "Vela 2, Northline 3"
  expect table_rows(tab)[1].starts_with("Northline | 3 | 1 | 100% | 0 |")
  tab.click("Count again")
  expect tab.is_visible("Remove Carrier: Vela") and kept(tab) == "0 of 2 closed cases"
}

test "what's ignored goes to the next log with her merges, and is named if that log has it" {
  tab = open_noted()
  use_menu(tab, "Note", "Ignore this column")
  paste_log(tab, header + in_march("A", [("Intake", 1), ("Sent", 2), ("Decision", 8)]))
  expect tab.count(css(".ignored-bar")) == 0
  paste_log(tab, header + case_a())
  expect line(tab) == ["Note: 1 row"] and kept(tab) == "1 of 1 closed case"

  tab.click("Paste a log")
  tab.paste("Rows of the log", header + case_a())
  tab.click("Keep my merges, my route and my closing answers")
  tab.click("Build the board")
  expect tab.count(css(".ignored-bar")) == 0 and tab.texts(css(".lane h3")).has("Note")
}

test "a case with only ignored rows has a path of its own, and is still counted" {
  tab = open_noted(with_carrier("F", "Orrin", [("Note", 3), ("Note", 7)]))
  use_menu(tab, "Note", "Ignore this column")
  expect line(tab) == ["Note: 8 rows"] and figures(tab) == ["75%", "26", "2", "13.5", "0"]
  expect unplaced(tab)
    == "1 case has only ignored rows, and no card. That's 28 days in no column, which the total includes."
  expect tab.is_visible("leaving out 2 open cases") and tab.count(css(".case-card")) == 5
  expect case_row(tab, "F") == "F | Only ignored rows | Open | 0 | 28 so far"
  expect downloaded(tab).has("F,Only ignored rows,Open,Certain,0,28,Orrin")
  tab.click("F")
  expect tab.has_text(css(".case"), "All of this case's rows are ignored")
  expect tab.texts(css(".opening")) == [
    "This case began with an ignored row, “Note” on line 25. It has been open since 3 Mar 2026, 00:00.",
  ]
  expect tab.texts(css(".case .total b")) == ["28 d"]
  tab.click("Close")

  tab.click("Paths")
  expect table_rows(tab).has("Only ignored rows | Open | – | 0 | 1 17%")
  expect downloaded(tab).has("Only ignored rows,Open,0,,0,1")
  tab.click("Only ignored rows")
  expect tab.has_text(css(".focus-bar"), "Showing only the 1 case with Only ignored rows")
  choose_group(tab, "Carrier", "Orrin")
  expect table_rows(tab).has("Orrin | 1 | 1 | – | 0 | 0 | 0 | – | –")
  expect figures(tab) == ["–", "0", "0", "–", "0"]
}

test "a note before the first status gives its days and the month, and one after adds none" {
  f = with_carrier("F", "Vela", [("Intake", 2), ("Sent", 3), ("Decision", 5), ("Note", 30)])
  tab = open_noted("F,Note,2026-02-20,\n{f}E,Note,2026-04-02,")
  use_menu(tab, "Note", "Ignore this column")
  expect case_row(tab, "F") == "F | Intake → Sent → Decision | Closed | 0 | 13"
  expect case_row(tab, "E") == "E | Intake → Sent | Open | 0 | 13 so far"
  compare_by(tab, "Month opened")
  expect group_sizes(tab) == "February 2026 1, March 2026 5" and tab.count(css(".unplaced")) == 0
}

// Every case but B begins with a note, and C has nothing else.
fn open_first_notes() -> BrowserTab {
  tab = open_routed(
    header
      + with_carrier("A", "Vela", [("Note", 1), ("Intake", 20), ("Sent", 21), ("Decision", 22)])
      + with_carrier("B", "Vela", [("Intake", 1), ("Sent", 2), ("Decision", 3), ("Note", 31)])
      + with_carrier("C", "Orrin", [("Note", 5), ("Note", 7)])
      + with_carrier("D", "Vela", [("Note", 10), ("Info", 12), ("Sent", 15), ("Decision", 20)])
      + with_carrier("E", "Orrin", [("Note", 20), ("Intake", 25)])
  )
  use_menu(tab, "Note", "Ignore this column")
  tab
}

test "a case begins at its first row though that's ignored, and no day is lost" {
  tab = open_first_notes()
  expect kept(tab) == "2 of 3 closed cases" and figures(tab)[1..] == ["5", "2", "10", "0"]
  expect tab.has_text(css(".figures"), "of 70 days")
  expect days(tab) == "Intake 32, Info 5, Sent 7, Decision 0"
  expect unplaced(tab).ends_with("That's 26 days in no column, which the total includes.")
  tab.click(role(:tab, "Cases"))
  expect table_rows(tab).sorted() == [
    "A | Intake → Sent → Decision | Closed | 0 | 21",
    "B | Intake → Sent → Decision | Closed | 0 | 2",
    "C | Only ignored rows | Open | 0 | 26 so far",
    "D | Info → Sent → Decision | Closed | 5 | 10",
    "E | Intake | Open | 0 | 11 so far",
  ]
  tab.click("Count again")
  expect figures(tab)[1] == "55" and tab.has_text(css(".figures"), "of 98 days")
}

test "its card is there from the start, and its history says why" {
  tab = open_first_notes()
  tab.type("Time in the log", "0")
  expect lanes(tab) == "Intake 2, Info 0, Sent 0, Decision 0"
  tab.click("Case A, in Intake")
  expect tab.texts(css(".opening")) == [
    "This case began with an ignored row, “Note” on line 2. Its time in Intake includes the 19 d before its first row that counts.",
  ]
  expect tab.texts(css(".case .length, .case .total b")) == ["20 d", "1 d", "0 min", "21 d"]
  tab.click("Close")
  tab.click("Case B, in Intake")
  expect tab.is_visible("Case B") and tab.count(css(".opening")) == 0
}

// Opens a log of the cases A and B alone.
fn open_pair(a: [(Str, Int)], b: [(Str, Int)], more_rows: Str = "") -> BrowserTab {
  open_routed("Case,Status,Time\n" + in_march("A", a) + in_march("B", b) + more_rows)
}

test "the days before a tie go to the column that's first in it, and don't sway its order" {
  tab = open_pair(
    [("Note", 1), ("Sent", 5), ("Intake", 5), ("Decision", 9)],
    [("Note", 1), ("Info", 5), ("Intake", 5), ("Sent", 7), ("Decision", 9)],
  )
  use_menu(tab, "Note", "Ignore this column")
  expect figures(tab) == ["50%", "2", "2", "8", "2"] and tab.has_text(css(".figures"), "of 16 days")
  expect case_row(tab, "A") == "A | Intake → Sent → Decision ? uncertain | Closed | 0 | 8"
  expect case_row(tab, "B") == "B | Intake → Info → Sent → Decision ? uncertain | Closed | 2 | 8"
  tab.click("B")
  expect tab.texts(css(".case .length")) == ["4 d", "2 d", "2 d", "0 min"]
}

test "an ignored row is named only if it's earlier than the rest, and can cost a case its quickness" {
  tab = open_pair(
    [("Note", 1), ("Intake", 1), ("Sent", 2), ("Decision", 15)],
    [("Note", 1), ("Intake", 2), ("Sent", 3), ("Decision", 16)],
  )
  use_menu(tab, "Note", "Ignore this column")
  expect figures(tab)[2] == "1"
  expect case_row(tab, "A") == "A | Intake → Sent → Decision | Closed | 0 | 14"
  expect case_row(tab, "B") == "B | Intake → Sent → Decision | Closed | 0 | 15"
  tab.click("A")
  expect tab.is_visible("Case A") and tab.count(css(".opening")) == 0
  tab.click("Close")
  tab.click("B")
  expect tab.has_text(css(".opening"), "an ignored row, “Note” on line 6.")
}

test "a history names merged statuses as they were logged, whether they're ignored or count" {
  tab = open_pair(
    [("Comment", 1), ("Note", 2), ("Received", 4), ("Sent", 5), ("Decision", 8)],
    [("Intake", 1), ("Sent", 2), ("Decision", 3)],
  )
  use_menu(tab, "Comment", "Merge into Note")
  use_menu(tab, "Received", "Merge into Intake")
  use_menu(tab, "Note", "Ignore this column")
  expect line(tab) == ["Note: 2 rows"]
  expect case_row(tab, "A") == "A | Intake → Sent → Decision | Closed | 0 | 7"
  tab.click("A")
  expect tab.texts(css(".opening")) == [
    "This case began with an ignored row, “Comment” on line 2. Its time in Intake includes the 3 d before its first row that counts.",
  ]
  expect tab.texts(css(".case .length"))[0] == "4 d"
  expect tab.texts(css(".case li small"))[0] == "1 Mar 2026, 00:00 · line 4, as “Received”"
}

test "a case has only ignored rows if its other row was left out" {
  tab = open_pair(
    [("Intake", 1), ("Sent", 2), ("Decision", 11)],
    [("Note", 3)],
    more_rows: "B,Intake,",
  )
  use_menu(tab, "Note", "Ignore this column")
  expect tab.has_text(css(".about"), ", 1 row left out")
  expect case_row(tab, "B") == "B | Only ignored rows | Open | 0 | 8 so far"
  expect unplaced(tab).ends_with("That's 8 days in no column, which the total includes.")
  expect tab.has_text(css(".figures"), "of 18 days") and figures(tab)[2] == "1"
}

test "within a group, the columns and the line still add up to the total" {
  tab = open_first_notes()
  (carrier, columns, outside, total) = each(
    ("Orrin", "Intake 11, Info 0, Sent 0, Decision 0", 26, 37),
    ("Vela", "Intake 21, Info 5, Sent 7, Decision 0", 0, 33),
  )
  choose_group(tab, "Carrier", carrier)
  expect days(tab) == columns and tab.has_text(css(".figures"), "of {total} days")
  expect unplaced(tab)
    .ends_with("26 days in no column, of which your groups' total includes {outside}.")
}

test "a note that can't be read is still left out" {
  tab = open_noted("A,Note,soon,Northline")
  use_menu(tab, "Note", "Ignore this column")
  expect line(tab) == ["Note: 6 rows"] and tab.has_text(css(".about"), ", 1 row left out")
  expect case_row(tab, "A") == "A | Intake → Sent → Decision | Probably closed | 0 | 7"
}

test "every column can be ignored, and then the board says that it's empty" {
  set_time_limit(120s)
  tab = open_log(noted_log(case_a()))
  for column in tab.texts(css(".lane h3")) { use_menu(tab, column, "Ignore this column") }
  expect tab.is_visible("Every column is ignored, so the board is empty.") and line(tab).size == 5
  expect figures(tab) == ["–", "0", "0", "–", "0"]
  tab.click("Paths")
  expect table_rows(tab) == ["Only ignored rows | Open | – | 0 | 5 100%"]
  tab.run_random_steps(40)
}

test "two tabs see what each other ignores" {
  first = open_noted()
  second = open_tab("/")
  use_menu(first, "Note", "Ignore this column")
  use_menu(second, "Info", "Ignore this column")
  expect [line(first), line(second)].all(it => it == ["Note: 6 rows", "Info: 1 row"])
}

test "a column is ignored and counted again by keyboard, and the focus isn't lost" {
  tab = open_noted()
  tab.press_in("Change Note", "enter")
  tab.press("down")
  expect tab.is_focused("Ignore this column")
  tab.press("enter")
  expect line(tab) == ["Note: 6 rows"] and tab.is_focused(css("#ignored"))
  tab.press("tab")
  expect tab.is_focused("Count again")
  tab.press("enter")
  expect line(tab).is_empty() and tab.is_focused(css("#stage"))
}

test "on a phone, a column is ignored and counted again by touch, and a long name fits" {
  set_time_limit(120s)
  long = "Verylongname".repeat(12)
  tab = open_blank_tab()
  tab.add_touch_screen()
  tab.resize(390, 800)
  tab.visit("/")
  paste_log(tab, noted_log(case_a()).replace("Note", long))
  tab.tap("Change {long}")
  tab.tap("Ignore this column")
  expect line(tab) == ["{long}: 6 rows"] and not tab.overflows_horizontally(css("html"))
  tab.tap("Count again")
  expect line(tab).is_empty() and tab.count(css(".lane")) == 5
}
