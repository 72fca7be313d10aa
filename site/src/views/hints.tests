import test_tabs { css }
import ./fixture { case_row, figures, in_march, notice, open_march }

with test_tabs

fn ending_in(case: Str, status: Str, date: Int = 5) -> Text {
  in_march(case, [("Intake", 1), ("Carrier", 2), (status, date)])
}

test "a column where cases stay is named, and they're open until she counts it as closed" {
  tab = open_march(ending_in("C", "Not upheld"))
  open_row = "C | Intake → Carrier → Not upheld | Open | 26 | 30 so far"
  expect notice(tab) == ["Not upheld: 1 case, 26 days"] and case_row(tab, "C") == open_row

  tab.click("Count as closed")
  expect case_row(tab, "C") == "C | Intake → Carrier → Not upheld | Closed | 0 | 4"
  expect figures(tab) == ["50%", "0", "1", "17", "0"] and tab.count(css(".dead-ends")) == 0

  tab.click("Undo")
  expect notice(tab) == ["Not upheld: 1 case, 26 days"] and case_row(tab, "C") == open_row
}

test "a column that she keeps open isn't named again, and its cases aren't quick" {
  tab = open_march(ending_in("D", "Decision pending"))
  expect notice(tab) == ["Decision pending: 1 case, 26 days"]

  tab.click("Keep open")
  tab.reload()
  expect notice(tab).is_empty() and figures(tab) == ["100%", "26", "0", "30", "0"]
  expect case_row(tab, "D") == "D | Intake → Carrier → Decision pending | Open | 26 | 30 so far"
}
