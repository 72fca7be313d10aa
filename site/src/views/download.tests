import test_tabs { css, role }
import ./fixture { downloaded, in_march, open_log, open_march }

with test_tabs

test "the detours, the handoffs and the paths each have a file" {
  tab = open_log()
  expect downloaded(tab) == [
    "Detour,Kind,Cases,Times,Uncertain,Days consumed",
    "Carrier > Info > Carrier,Loop,1,2,0,15",
    "Carrier > Info,Unfinished,1,1,0,8",
    "Intake > Provider > Decision,Side trip,1,1,0,7",
  ]

  tab.click("Repeated handoffs")
  expect downloaded(tab) == [
    "Handoff,Kind,Cases,Times,Uncertain,Days consumed",
    "Info > Carrier,Repeated handoff,1,1,0,6",
    "Carrier > Info,Repeated handoff,1,1,0,4",
  ]

  tab.click("Paths")
  expect downloaded(tab) == [
    "Path,Verdict,Uncertain,Median days,Detour days,Cases",
    "Intake > Carrier > Decision,On the route,1,4.5,0,2",
    "Intake > Carrier > Info > Carrier > Info > Carrier > Decision,Detour,0,18,15,1",
    `Intake > Carrier > Info,"Detour, Open",0,,8,1`,
    `Intake > Provider > Decision,"Detour, Shortcut",0,8,7,1`,
    "Intake > Decision,Shortcut,0,2,0,1",
    "Intake,Open,0,,0,1",
  ]
  expect tab.downloads().map(file => file.name)
    == ["detours.csv", "repeated-handoffs.csv", "paths.csv"]
}

test "a file has the rows of every page" {
  stories = List.filled_by(30, n => {
    aside = "Desk {n}"
    in_march("{n}", [("Intake", 1), (aside, 2), ("Intake", 3), (aside, 4), ("Decision", 5)])
  })

  tab = open_march(stories.join(""))
  for (name, rows) in [("Detours", 60), ("Repeated handoffs", 30), ("Paths", 31)] {
    tab.click(role(:tab, name))
    expect tab.count(css(".findings tbody tr")) == 25 and downloaded(tab).size == 1 + rows
  }
}

test "a file keeps the table's order, and has its days to three places" {
  tab = open_march(
    "B,Intake,2026-03-01\nB,Info,2026-03-30 23:00\nC,Intake,2020-03-01\nC,Legal,2020-03-02"
  )
  tab.click("Days consumed")
  expect downloaded(tab)[1..]
    == ["Intake > Info,Unfinished,1,1,0,0.042", "Intake > Legal,Unfinished,1,1,0,2220"]
}
