import test_tabs { css }
import ./fixture { lanes, open_log, open_march, table_rows }

with test_tabs

test "detours are ranked by their days, with their share of all 49" {
  set_time_limit(120s)
  tab = open_log()
  expect table_rows(tab) == [
    "Carrier → Info → Carrier | Loop | 1 | 2 | 15 31%",
    "Carrier → Info | Unfinished | 1 | 1 | 8 16%",
    "Intake → Provider → Decision | Side trip | 1 | 1 | 7 14%",
  ]
  expect tab.attribute(css("tbody tr:nth-child(3) .track i"), "style")?.contains("46.6") == true
}

test "repeated handoffs count the waits after B's second trip" {
  tab = open_log()
  tab.click("Repeated handoffs")
  expect table_rows(tab) == ["Info → Carrier | 1 | 1 | 6 12%", "Carrier → Info | 1 | 1 | 4 8%"]
}

test "a tie that's listed backward makes no detour, and a real one in a tie is marked" {
  text = "1,Intake,2026-03-01\n1,Carrier,2026-03-02\n1,Closed,2026-03-03\n2,Closed,2026-03-04\n2,Carrier,2026-03-04\n2,Intake,2026-03-04"
  expect open_log(text).is_visible("No case took a detour.")
  expect table_rows(open_log("{text}\n2,Legal,2026-03-04"))
    == ["Intake → Legal → Carrier ? 1 uncertain | Side trip | 1 | 1 | 0 0%"]
}

test "choosing a detour narrows the board to its cases, until all are shown again" {
  tab = open_log()
  tab.click("Carrier → Info → Carrier")
  expect tab.texts(css(".focus-bar p")) == ["Showing only the 1 case with Carrier → Info → Carrier"]
  expect tab.texts(css(".case-card .id")) == ["B"] and tab.count(css(".arrow")) == 4
  expect tab.texts(css(".lane footer"))[1] == "10 days in all"
  tab.click("Show all cases")
  expect tab.count(css(".case-card")) == 7
}

test "a merge lets go of the chosen detour" {
  tab = open_log()
  tab.click("Carrier → Info → Carrier")
  tab.click("Merge “Provider” into “Carrier”")
  expect tab.count(css(".focus-bar")) == 0
    and lanes(tab) == "Intake 1, Carrier 0, Info 1, Decision 5"
}

test "an hour's detour in 31 days is less than 1%, in the figure and in its row" {
  tab = open_march("""
    J,Intake,2026-03-01 00:00
    J,Info,2026-03-01 01:00
    J,Carrier,2026-03-01 02:00
    J,Decision,2026-03-02 00:00
    """)
  expect tab.texts(css(".detour .detail")) == ["<1% of 31 days · see where"]
  expect table_rows(tab) == ["Intake → Info → Carrier | Side trip | 1 | 1 | <0.1 <1%"]
}

test "the bars of a long detour and a short one start on one line" {
  set_time_limit(120s)
  tab = open_march(
    "B,Intake,1990-01-01\nB,Info,1990-01-02 12:00\nC,Intake,2026-03-29\nC,Legal,2026-03-30"
  )
  starts = tab.bounding_boxes(css(".track")).map(box => box.x)
  expect starts == [starts[0], starts[0]]
}
