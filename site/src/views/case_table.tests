import test_tabs { css, role }
import ./fixture {
  carrier_log, case_row, dead_end_notice, downloaded, draw_route, figures, in_march, open_carriers,
  open_log, open_march, table_rows,
}

with test_tabs

test "the cases are listed longest first, and an open one's days aren't final" {
  tab = open_log()
  tab.click(role(:tab, "Cases"))
  expect table_rows(tab) == [
    "B | Intake → Carrier → Info → Carrier → Info → Carrier → Decision | Closed | 15 | 18",
    "G | Intake → Carrier → Info | Open | 8 | 11 so far",
    "E | Intake → Provider → Decision | Closed | 7 | 8",
    "C | Intake → Carrier → Decision ? uncertain | Closed | 0 | 5",
    "A | Intake → Carrier → Decision | Closed | 0 | 4",
    "D | Intake → Decision | Closed | 0 | 2",
    "F | Intake | Open | 0 | 1 so far",
  ]
}

test "a finding leads to its cases, and a case to its history" {
  tab = open_log()
  tab.click("Intake → Provider → Decision")
  tab.click("List them")
  expect tab.texts(css("tbody .link")) == ["E"]
  tab.click("E")
  expect tab.is_visible(role(:dialog, "Case E"))
}

test "the download has the cases that match the search" {
  tab = open_log()
  tab.click(role(:tab, "Cases"))
  tab.type("Search the cases", "info")
  tab.click("Download CSV")
  expect tab.downloads()[0].text().lines()[1..] == [
    "B,Intake > Carrier > Info > Carrier > Info > Carrier > Decision,Closed,Certain,15,18",
    "G,Intake > Carrier > Info,Open,Certain,8,11",
  ]
}

test "the download ends with the log's other fields, blank where they aren't given" {
  tab = open_carriers("F,Intake,2026-03-31,VELA,=1+1")
  tab.click(role(:tab, "Cases"))
  lines = downloaded(tab)
  expect lines[..6] == [
    "Case,Path,Outcome,Order,Detour days,Days,Carrier,Category",
    "D,Intake > Sent > Decision,Closed,Certain,0,32,Northline,Outage",
    "C,Intake > Sent > Intake > Sent,Open,Certain,26,29,Vela,Outage",
    "B,Intake > Sent > Info > Sent > Decision,Closed,Certain,17,20,Vela,Billing",
    "A,Intake > Sent > Decision,Closed,Certain,0,4,Northline,Billing",
    "E,Intake > Decision,Closed,Certain,0,2,,Billing",
  ]
  expect lines[6].replace(`"`, "") == "F,Intake,Open,Certain,0,0,Vela,'=1+1"
}

test "a log with only three fields adds nothing to the download" {
  tab = open_log(carrier_log.lines().map(line => line.split(',').list()[..3].join(",")).join("\n"))
  tab.click(role(:tab, "Cases"))
  expect downloaded(tab)[..2] == [
    "Case,Path,Outcome,Order,Detour days,Days",
    "D,Intake > Sent > Decision,Closed,Certain,0,32",
  ]
}

test "a case number can't run as a formula in the download" {
  tab = open_log("=1+1,Intake,2026-03-01")
  tab.click(role(:tab, "Cases"))
  tab.click("Download CSV")
  expect tab.downloads()[0].text().lines()[1].contains("'=1+1")
}

test "an appeal that's decided at the same time leaves its case probably closed" {
  events = [("Intake", 1), ("Carrier", 2), ("Decision", 5), ("Appeal", 9), ("Decision", 9)]
  tab = open_march(in_march("E", each(events.list(), events.reversed())))
  expect case_row(tab, "E")
    == "E | Intake → Carrier → Decision → Appeal → Decision ? uncertain | Probably closed | 0 | 8"
  expect figures(tab) == ["50%", "0", "0", "19", "1"] and dead_end_notice(tab).is_empty()
}

test "a tie with the carrier casts doubt on a case that was decided before, and on no other" {
  tab = open_march(
    in_march("F", [("Intake", 1), ("Carrier", 2), ("Decision", 5), ("Carrier", 9), ("Decision", 9)])
      + in_march("G", [("Intake", 1), ("Carrier", 5), ("Decision", 5)])
  )
  expect case_row(tab, "F")
    == "F | Intake → Carrier → Decision → Carrier → Decision ? uncertain | Probably closed | 0 | 8"
  expect case_row(tab, "G") == "G | Intake → Carrier → Decision ? uncertain | Closed | 0 | 4"
  expect figures(tab) == ["67%", "0", "1", "8", "2"]
}

test "a case begins on the route, though it would have fewer detour days if it began off it" {
  tab = open_march(in_march("H", [("Info", 3), ("Intake", 3), ("Carrier", 13), ("Decision", 14)]))
  expect case_row(tab, "H")
    == "H | Intake → Info → Carrier → Decision ? uncertain | Closed | 10 | 11"
}

test "a row with only a date doesn't hide that its case was reopened that afternoon" {
  tab = open_march("B,Intake,2026-03-02\nB,Decision,2026-03-02 09:00\nB,Carrier,2026-03-02 12:00")
  expect figures(tab)[2] == "0"
  expect case_row(tab, "B")
    == "B | Intake → Decision → Carrier ? uncertain | Open | 28.5 | 28.6 so far"
}

test "nor does it bring a late decision within the days that count as quick" {
  tab = open_march("C,Intake,2026-03-01 06:00\nC,Carrier,2026-03-15\nC,Decision,2026-03-15 18:00")
  expect figures(tab)[2] == "0"
  expect case_row(tab, "C") == "C | Intake → Carrier → Decision ? uncertain | Closed | 0 | 14.5"
}

test "a date alone is a day in its case's offset, east or west of UTC" {
  tab = open_march("""
    C,Intake,2026-03-02
    C,Carrier,2026-03-02 08:00+11:00
    C,Decision,2026-03-05 08:00+11:00
    D,Intake,2026-03-01 21:00-05:00
    D,Carrier,2026-03-02
    D,Decision,2026-03-04 21:00-05:00
    """)
  expect case_row(tab, "C") == "C | Intake → Carrier → Decision ? uncertain | Closed | 0 | 3"
  expect case_row(tab, "D") == "D | Intake → Carrier → Decision | Closed | 0 | 3"
}

test "a date alone goes before the next stop's clocks, however far along the route it is" {
  tab = open_log(
    in_march("A", [("Intake", 1), ("Carrier", 2), ("Decision", 31)])
      + in_march("J", [("Intake", 1), ("Review", 2), ("Carrier", 3)])
      + "J,Decision,2026-03-03 06:00\nJ,Decision,2026-03-03 18:00"
  )
  draw_route(tab, ["Intake", "Review", "Carrier", "Decision"])
  expect case_row(tab, "J")
    == "J | Intake → Review → Carrier → Decision ? uncertain | Closed | 0 | 2.8"
  tab.click("J")
  expect tab.texts(css(".total b")) == ["2 d 18 h"]
}
