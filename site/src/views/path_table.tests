import test_tabs { css, open_tab }
import ./fixture { figures, in_march, open_log, open_march, small_log, table_rows }

with test_tabs

test "each of the small log's cases is in the group for its path" {
  tab = open_log()
  tab.click("Paths")
  expect table_rows(tab) == [
    "Intake → Carrier → Decision ? 1 uncertain | On the route | 4.5 | 0 | 2 29%",
    "Intake → Carrier → Info → Carrier → Info → Carrier → Decision | Detour | 18 | 15 | 1 14%",
    "Intake → Carrier → Info | Detour, Open | – | 8 | 1 14%",
    "Intake → Provider → Decision | Detour, Shortcut | 8 | 7 | 1 14%",
    "Intake → Decision | Shortcut | 2 | 0 | 1 14%",
    "Intake | Open | – | 0 | 1 14%",
  ]
  expect tab.texts(css("tbody .stop.shortcut")) == ["Decision", "Decision"]
}

test "a withdrawn case has another ending, and no detour" {
  tab = open_log("{small_log}\nF,Withdrawn,2026-03-31")
  tab.click("Paths")
  expect table_rows(tab).has("Intake → Withdrawn | Other ending | 1 | 0 | 1 14%")
}

test "choosing a path shows its cases" {
  tab = open_log()
  tab.click("Paths")
  tab.click("Intake → Carrier → Decision")
  expect tab.texts(css(".case-card .id")) == ["A", "C"]
}

test "the sample's groups hold its 160 cases" {
  tab = open_tab("/")
  tab.click("Merge “Received” into “Intake”")
  tab.click("Merge “Sent to carrier” into “With carrier”")
  tab.click("Paths")
  expect tab.texts(css("tbody .amount b")).sum(count => count.to_int() else 0) == 160
}

test "one case in 101 is less than 1%, and the rest are more than 99%" {
  steady =
    List.filled_by(99, n => in_march("{n}", [("Intake", 1), ("Carrier", 2), ("Decision", 3)]))
  tab = open_march(steady.join("") + in_march("B", [("Intake", 1), ("Decision", 2)]))
  tab.click("Paths")
  expect tab.texts(css(".amount")) == ["100 >99%", "1 <1%"] and figures(tab)[0] == ">99%"
}
