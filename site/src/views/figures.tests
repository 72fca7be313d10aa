import test_tabs { BrowserTab, css }
import ./fixture { case_row, dead_end_notice, figures, in_march, open_log, open_march, small_log }

with test_tabs

fn set_quick_days(tab: BrowserTab, days: Str) {
  tab.type("Days that count as quick", days)
  tab.press("enter")
}

// A and C keep to the route. B spends 15 days on detours, E 7 and G 8.
test "the figures match those worked out by hand" {
  tab = open_log()
  expect figures(tab) == ["40%", "30", "4", "5", "1"]
  expect tab.texts(css(".detail")) == [
    "2 of 5 closed cases",
    "61% of 49 days · see where",
    "closed within days",
    "leaving out 2 open cases",
    "case has tied times",
  ]
}

test "a merge brings a case onto the route, and takes its days off the detours" {
  tab = open_log()
  tab.click("Merge “Provider” into “Carrier”")
  expect figures(tab) == ["60%", "23", "4", "5", "1"]
}

// F is only a day old, and is open.
test "an open case isn't quick, whatever the limit" {
  tab = open_log()
  for (days, quick) in [("1", "0"), ("2", "1"), ("9999", "5"), ("soon", "5"), ("-1", "5")] {
    set_quick_days(tab, days)
    expect figures(tab)[2] == quick
  }
}

test "a case with a row that was left out isn't quick, since that row may reopen it" {
  expect figures(open_log("{small_log}\nA,Carrier,last week"))[2] == "3"
}

test "with no closed case, there's no share and no median" {
  expect figures(open_log("A,Intake,2026-03-01")) == ["–", "0", "0", "–", "0"]
}

test "a case that ends in “Closed - no jurisdiction” is closed, and took no detour" {
  tab = open_march(in_march("B", [("Intake", 1), ("Closed - no jurisdiction", 3)]))
  expect figures(tab) == ["50%", "0", "1", "16", "0"]
  expect tab.is_visible("No case took a detour.") and dead_end_notice(tab).is_empty()
  expect case_row(tab, "B") == "B | Intake → Closed - no jurisdiction | Closed | 0 | 2"
}

test "a case in “Decision [pending]” is open, and so isn't quick" {
  tab = open_march(in_march("B", [("Intake", 1), ("Decision [pending]", 3)]))
  expect figures(tab)[2] == "0" and dead_end_notice(tab) == ["Decision [pending]: 1 case, 28 days"]
}
