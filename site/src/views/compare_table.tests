import test_tabs { css, open_tab, role }
import ./fixture {
  carrier_log, compare_by, downloaded, figures, group_sizes, open_carriers, open_log, table_rows,
}

with test_tabs

const by_carrier: List<Text> = [
  "Vela | 2 | 1 | 0% | 43 | 21.5 | 0 | 20 | Sent → Intake → Sent",
  "Northline | 2 | 0 | 100% | 0 | 0 | 1 | 18 | –",
  "Not given | 1 | 0 | 0% | 0 | 0 | 1 | 2 | –",
]

test "each carrier's row matches what was worked out by hand" {
  tab = open_carriers()
  expect figures(tab)[..4] == ["50%", "43", "2", "12"]
  compare_by(tab, "Carrier")
  expect table_rows(tab) == by_carrier and tab.count(css(".mixed")) == 0
}

test "a saved log offers its fields without being pasted again" {
  tab = open_carriers()
  tab.reload()
  compare_by(tab, "Carrier")
  expect tab.texts(css(".field-choice option")) == ["Carrier", "Category", "Month opened"]
  expect table_rows(tab) == by_carrier
}

test "fields without a header go by their numbers, and the month is always offered" {
  tab = open_log(carrier_log.lines()[1..].join("\n"))
  compare_by(tab, "Month opened")
  expect tab.texts(css(".field-choice option")) == ["Field 4", "Field 5", "Month opened"]

  // The first tab hears of a log with fewer fields.
  _ = open_log(carrier_log.lines().map(line => line.split(',').list()[..3].join(",")).join("\n"))
  expect tab.texts(css(".field-choice option")) == ["Month opened"]
  expect group_sizes(tab) == "February 2026 1, March 2026 4"
}

test "months go by the case's own offset, and sort in calendar order" {
  tab = open_carriers("F,Intake,2026-04-01 08:00+11:00")
  expect tab.has_text(css(".about"), "to 31 Mar 2026")
  compare_by(tab, "Month opened")
  expect group_sizes(tab) == "February 2026 1, March 2026 4, April 2026 1"
  tab.click(css("th button", text: "Month opened"))
  expect group_sizes(tab) == "April 2026 1, March 2026 4, February 2026 1"
  tab.type("Search the groups", "march")
  expect group_sizes(tab) == "March 2026 4"
}

test "a case with several values goes by its latest, and is counted" {
  tab = open_carriers("""
    G,Intake,2026-03-01,Northline
    G,Sent,2026-03-02,VELA
    G,Decision,2026-03-05,
    G,Sent,soon,Northline
    """)
  compare_by(tab, "Carrier")
  expect table_rows(tab)[0] == "Vela | 3 | 1 | 50% | 43 | 14.3 | 0 | 12 | Sent → Intake → Sent"
  expect tab.has_text(css(".findings"), "1 case had several values.")
  compare_by(tab, "Category")
  expect tab.count(css(".mixed")) == 0
}

test "at equal times the later line decides" {
  (intake, sent) = ("H,Intake,2026-03-01,Vela\n", "H,Sent,2026-03-01,Northline\n")
  (rows, sizes) = each(
    (intake + sent, "Vela 2, Northline 3, Not given 1"),
    (sent + intake, "Vela 3, Northline 2, Not given 1"),
  )
  tab = open_carriers(rows)
  compare_by(tab, "Carrier")
  expect group_sizes(tab) == sizes
}

test "the groups can be sorted and searched, and the file has those that match" {
  tab = open_carriers("F,Intake,2026-03-31,Orrin")
  compare_by(tab, "Carrier")
  tab.click("Kept")
  expect group_sizes(tab) == "Vela 2, Not given 1, Northline 2, Orrin 1"
  expect downloaded(tab) == [
    "Carrier,Cases,Open,Kept,Detour days,Per case,Quick,Median,Costliest detour",
    "Vela,2,1,0%,43,21.5,0,20,Sent > Intake > Sent",
    "Not given,1,0,0%,0,0,1,2,",
    "Northline,2,0,100%,0,0,1,18,",
    "Orrin,1,1,,0,0,0,,",
  ]

  tab.type("Search the groups", "north")
  expect group_sizes(tab) == "Northline 2" and downloaded(tab).size == 2
  compare_by(tab, "Category")
  expect group_sizes(tab) == "Outage 2, Billing 3, Not given 1"
}

test "the file has the groups of every page" {
  tab = open_carriers(List.filled_by(60, n => "{n},Intake,2026-03-01,Carrier {n}\n").join(""))
  compare_by(tab, "Carrier")
  expect table_rows(tab).size == 25 and downloaded(tab).size == 1 + 63
}

test "the sample's carriers hold its 160 cases and its 75 quick ones, and one is clearly worse" {
  tab = open_tab("/")
  tab.click(role(:tab, "Compare"))
  rows = downloaded(tab)[1..].map(line => line.split(',').map(cell => cell.to_float() else 0.0))
  expect rows.sum(row => row[1]) == 160.0 and rows.sum(row => row[6]) == 75.0
  expect rows[1..].all(row => row[5] * 2.0 < rows[0][5])
}
