import test_tabs { BrowserTab, css, open_tab, role }
import ./fixture {
  case_row, choose_group, closing_guess_notice, compare_by, downloaded, draw_route, figures,
  group_sizes, lanes, open_carriers, paste_log, table_rows, use_menu,
}

with test_tabs

fn bar(tab: BrowserTab) -> List<Text> { tab.texts(css(".choice-bar > *")) }

fn cards(tab: BrowserTab) -> List<Text> { tab.texts(css(".case-card .id")) }

fn open_vela() -> BrowserTab {
  tab = open_carriers()
  choose_group(tab, "Carrier", "Vela")
  tab
}

test "choosing a group narrows the figures and the cases, but not the log's end" {
  tab = open_vela()
  expect bar(tab) == ["2 of 5 cases", "Carrier: Vela"] and cards(tab) == ["B", "C"]
  expect figures(tab)[..4] == ["0%", "43", "0", "20"]
  expect tab.texts(css(".detail"))[..2] == ["0 of 1 closed case", "88% of 49 days · see where"]
  expect case_row(tab, "C") == "C | Intake → Sent → Intake → Sent | Open | 26 | 29 so far"
  expect tab.texts(css(".clock")) == ["31 Mar 2026, 00:00"]
}

test "the arrows and the findings are narrowed too, and their shares are of those cases" {
  tab = open_vela()
  expect tab.is_visible(css(`[aria-label="Intake to Sent: 3 moves"]`))
  tab.click("Detours")
  expect table_rows(tab) == [
    "Sent → Intake → Sent | Loop | 1 | 1 | 26 53%",
    "Sent → Info → Sent | Loop | 1 | 1 | 17 35%",
  ]
  tab.click("Repeated handoffs")
  expect table_rows(tab) == ["Intake → Sent | 1 | 1 | 25 51%"]
  tab.click("Paths")
  expect tab.texts(css(".amount")) == ["1 50%", "1 50%"]
  tab.click("Intake → Sent → Intake → Sent")
  expect cards(tab) == ["C"] and tab.has_text(css(".focus-bar"), "Intake → Sent → Intake → Sent")
}

test "choices in two fields combine, and each can be removed" {
  tab = open_vela()
  expect group_sizes(tab) == "Vela 2, Northline 2, Not given 1"
  expect tab.texts(css(`tbody [aria-current="true"]`)) == ["Vela"]
  compare_by(tab, "Category")
  expect table_rows(tab) == [
    "Outage | 1 | 1 | – | 26 | 26 | 0 | – | Sent → Intake → Sent",
    "Billing | 1 | 0 | 0% | 17 | 17 | 0 | 20 | Sent → Info → Sent",
  ]
  expect tab.texts(css(".within")) == ["Counting only the 2 cases with Carrier: Vela."]
  tab.click("Billing")
  expect bar(tab) == ["1 of 5 cases", "Carrier: Vela", "Category: Billing"] and cards(tab) == ["B"]
  tab.click("Remove Carrier: Vela")
  expect cards(tab) == ["A", "B", "E"] and figures(tab)[1..4] == ["17", "2", "4"]
  tab.reload()
  expect bar(tab).is_empty() and cards(tab).size == 5
}

test "Compare lists no empty group, and counts several values only among its own cases" {
  tab = open_carriers("D,Decision,2026-03-31,Northline,Contract")
  compare_by(tab, "Category")
  expect tab.count(css(".mixed")) == 1
  choose_group(tab, "Carrier", "Not given")
  compare_by(tab, "Category")
  expect group_sizes(tab) == "Billing 1" and tab.count(css(".mixed")) == 0
}

test "the columns, the route, the notices and the hints remain the whole log's" {
  tab = open_carriers("F,Intake,2026-03-01,Vela\nF,Sent on,2026-03-02,Vela")
  whole = css(".lane h3, .lane .role, .route-bar, .hints, .notice, .about")
  before = tab.texts(whole)
  choose_group(tab, "Carrier", "Northline")
  expect tab.texts(whole) == before and tab.count(css(".notice")) == 2
}

test "a group without detours leaves their columns empty" {
  tab = open_carriers()
  choose_group(tab, "Carrier", "Northline")
  expect lanes(tab) == "Intake 0, Sent 0, Info 0, Decision 2"
  expect closing_guess_notice(tab) == ["Decision: 4 cases"]
  tab.click("Detours")
  expect tab.is_visible("No case took a detour.")
  choose_group(tab, "Carrier", "Vela")
  expect bar(tab) == ["2 of 5 cases", "Carrier: Vela"]
}

test "a detour narrows the board within the choices, until they change, and Compare ignores it" {
  tab = open_vela()
  tab.click("Detours")
  tab.click("Sent → Info → Sent")
  expect cards(tab) == ["B"] and figures(tab)[1] == "43" and bar(tab)[0] == "2 of 5 cases"
  compare_by(tab, "Category")
  expect group_sizes(tab) == "Outage 1, Billing 1" and cards(tab) == ["B"]
  tab.click(each("Outage", "Billing", "Remove Carrier: Vela"))
  expect tab.count(css(".focus-bar")) == 0
}

test "choices outlast a merge, Undo, a route and a closing answer, and aren't steps for Undo" {
  tab = open_vela()
  tab.click("Detours")
  use_menu(tab, "Info", "Merge into Intake")
  expect table_rows(tab) == ["Sent → Intake → Sent | Loop | 2 | 2 | 43 88%"]
  choose_group(tab, "Month opened", "March 2026")
  tab.click("Undo")
  tab.click("Detours")
  expect table_rows(tab).size == 2
  draw_route(tab, ["Intake", "Decision"])
  tab.click("Confirm all")
  expect bar(tab) == ["2 of 5 cases", "Carrier: Vela", "Month opened: March 2026"]
}

test "a group's row follows the days that count as quick, as the figure does" {
  tab = open_vela()
  tab.type("Days that count as quick", "20")
  tab.press("enter")
  expect table_rows(tab)[0] == "Vela | 2 | 1 | 0% | 43 | 21.5 | 1 | 20 | Sent → Intake → Sent"
  expect figures(tab)[2] == "1"
  tab.reload()
  expect tab.value("Days that count as quick") == "20"
}

test "building a board clears the choices, even from the same log, and so does Forget it" {
  tab = open_vela()
  tab.click("Review the log")
  tab.click("Build the board")
  expect bar(tab).is_empty()

  // The sample has a Vela too.
  choose_group(tab, "Carrier", "Vela")
  tab.click("Forget it")
  tab.click("Forget")
  expect bar(tab).is_empty() and figures(tab)[1] == "1,515.6"
}

test "another tab has its own choices, and its new log clears these" {
  tab = open_vela()
  choose_group(tab, "Month opened", "March 2026")
  second = open_tab("/")
  choose_group(second, "Carrier", "Northline")
  expect cards(tab) == ["B", "C"] and cards(second) == ["A", "D"]
  paste_log(second, "Z,Intake,2026-03-01")
  expect bar(tab).is_empty() and cards(tab) == ["Z"] and group_sizes(tab) == "March 2026 1"
}

test "the downloads have only the chosen cases" {
  tab = open_vela()
  tab.click("Detours")
  expect downloaded(tab)[1..]
    == ["Sent > Intake > Sent,Loop,1,1,0,26", "Sent > Info > Sent,Loop,1,1,0,17"]
  tab.click("Repeated handoffs")
  expect downloaded(tab)[1..] == ["Intake > Sent,Repeated handoff,1,1,0,25"]
  tab.click("Paths")
  expect downloaded(tab).size == 1 + 2
  tab.click(role(:tab, "Cases"))
  expect downloaded(tab)[1..] == [
    "C,Intake > Sent > Intake > Sent,Open,Certain,26,29,Vela,Outage",
    "B,Intake > Sent > Info > Sent > Decision,Closed,Certain,17,20,Vela,Billing",
  ]
}

test "a group is chosen and removed by keyboard, and the focus isn't lost" {
  tab = open_carriers()
  tab.press_in(role(:tab, "Detours"), "end")
  tab.press_in("Vela", "enter")
  expect bar(tab)[0] == "2 of 5 cases" and tab.is_focused("Vela")
  tab.press_in("Remove Carrier: Vela", "enter")
  expect bar(tab).is_empty() and tab.is_focused(css("#summary"))
}

test "a click anywhere in a row chooses it, and a long name fits the screen" {
  set_time_limit(120s)
  tab = open_carriers("C,Sent,2026-03-06,{"Verylongname".repeat(12)}")
  tab.resize(each(390, 1280), 800)
  compare_by(tab, "Carrier")
  tab.point_at(css("tbody tr:first-child"), 300.0, 20.0)
  tab.pointer_down()
  tab.pointer_up()
  expect cards(tab) == ["C"] and not tab.overflows_horizontally(css(".groups"))
  compare_by(tab, "Category")
  expect not tab.overflows_horizontally(css("html"))
}
