import test_tabs { css, in_row, open_tab }
import ./fixture {
  case_row, closing_guess_notice, dead_end_notice, ending_in, figures, in_march, open_march,
  paste_log, use_menu,
}

with test_tabs

test "a column where cases stay is named, and they're open until she counts it as closed" {
  tab = open_march(ending_in("C", "Not upheld"))
  open_row = "C | Intake → Carrier → Not upheld | Open | 26 | 30 so far"
  expect dead_end_notice(tab) == ["Not upheld: 1 case, 26 days"] and case_row(tab, "C") == open_row

  tab.click("Count as closed")
  expect case_row(tab, "C") == "C | Intake → Carrier → Not upheld | Closed | 0 | 4"
  expect figures(tab) == ["50%", "0", "1", "17", "0"] and tab.count(css(".dead-ends")) == 0

  tab.click("Undo")
  expect dead_end_notice(tab) == ["Not upheld: 1 case, 26 days"] and case_row(tab, "C") == open_row
}

test "a column that she keeps open isn't named again, and its cases aren't quick" {
  tab = open_march(ending_in("D", "Decision pending"))
  expect dead_end_notice(tab) == ["Decision pending: 1 case, 26 days"]

  tab.click(in_row("Decision pending", "Keep open"))
  tab.reload()
  expect dead_end_notice(tab).is_empty() and figures(tab) == ["100%", "26", "0", "30", "0"]
  expect case_row(tab, "D") == "D | Intake → Carrier → Decision pending | Open | 26 | 30 so far"
}

test "each answer is for its own column, and can be undone and is kept" {
  tab = open_march(
    ending_in("C", "Not upheld", date: 29)
      + ending_in("D", "Not upheld", date: 30)
      + ending_in("E", "Partially upheld")
  )
  both: List<Text> = ["Partially upheld: 1 case, 26 days", "Not upheld: 2 cases, 3 days"]
  expect dead_end_notice(tab) == both

  tab.click(in_row("Partially upheld", "Keep open"))
  expect dead_end_notice(tab) == both[1..]
  tab.click("Undo")
  expect dead_end_notice(tab) == both

  tab.click(in_row("Not upheld", "Count as closed"))
  tab.reload()
  expect dead_end_notice(tab) == both[..1] and figures(tab)[1] == "26"
}

test "a column that she has set from its menu is never named" {
  tab = open_march(ending_in("C", "Not upheld") + ending_in("D", "Withdrawn"))
  expect dead_end_notice(tab) == ["Not upheld: 1 case, 26 days"]
  for (column, setting) in [
    ("Withdrawn", "open"), ("Not upheld", "closed"), ("Not upheld", "open"),
  ] {
    use_menu(tab, column, "Count cases here as {setting}")
  }

  expect dead_end_notice(tab).is_empty() and figures(tab)[1] == "52"
}

test "merged statuses are asked about as one column" {
  tab = open_march(ending_in("C", "Not upheld") + ending_in("D", "Unfounded", date: 30))
  use_menu(tab, "Unfounded", "Merge into Not upheld")
  expect dead_end_notice(tab) == ["Not upheld: 2 cases, 27 days"]
  tab.click("Count as closed")
  expect figures(tab)[1] == "0"
}

test "she's asked about each column that closes by a guess, and can keep one open" {
  tab = open_march(ending_in("B", "Decision deferred"))
  expect closing_guess_notice(tab) == ["Decision: 1 case", "Decision deferred: 1 case"]
  expect figures(tab)[2] == "1"

  tab.click(in_row("Decision deferred", "Keep open"))
  if each(false, true) { tab.reload() }
  expect case_row(tab, "B") == "B | Intake → Carrier → Decision deferred | Open | 26 | 30 so far"
  expect figures(tab)[2] == "0"
    and closing_guess_notice(tab) == ["Decision: 1 case"]
    and dead_end_notice(tab).is_empty()
}

test "she can confirm every guess at once, which is one Undo" {
  tab = open_march(ending_in("B", "Decision deferred"))
  tab.click("Confirm all")
  expect tab.count(css(".guesses")) == 0 and figures(tab)[2] == "1"
  tab.click("Undo")
  expect closing_guess_notice(tab) == ["Decision: 1 case", "Decision deferred: 1 case"]

  tab.click("Redo")
  tab.reload()
  expect tab.count(css(".guesses")) == 0 and figures(tab)[2] == "1"
}

test "the guess that closes the most cases comes first, and she can confirm it alone" {
  tab = open_march(ending_in("B", "Closed in error") + ending_in("C", "Closed in error"))
  both: List<Text> = ["Closed in error: 2 cases", "Decision: 1 case"]
  expect closing_guess_notice(tab) == both
  tab.click(in_row("Closed in error", "Confirm"))
  expect closing_guess_notice(tab) == both[1..] and figures(tab)[2] == "2"
  tab.click("Undo")
  expect closing_guess_notice(tab) == both
}

test "the sample opens with no question about its guesses" {
  expect open_tab("/").count(css(".guesses")) == 0
}

// One case ends in "{name} 1" on 2 March, another in "{name} 2" on 3 March, and so on.
fn numbered_endings(name: Str, count: Int) -> Text {
  List
    .filled_by(count, i => in_march("{name}-H{i + 1}", [("Intake", 1), ("{name} {i + 1}", i + 2)]))
    .join("")
}

test "a notice lists five columns, and its button shows the rest" {
  tab = open_march(numbered_endings("Queue", 8))
  all = List.filled_by(8, i => "Queue {i + 1}: 1 case, {29 - i} days")
  expect dead_end_notice(tab) == all[..5]
  tab.click("Show 3 more")
  expect dead_end_notice(tab) == all
  tab.click("Show fewer")
  expect dead_end_notice(tab) == all[..5]
}

test "no list above the board has more than five columns until she asks, and none is lost" {
  set_time_limit(120s)
  (queues, endings) = (each(0, 5, 6, 29), each(0, 4, 5, 29))
  tab = open_march(numbered_endings("Queue", queues) + numbered_endings("Resolved", endings))
  expect tab.count(css(".stage .alert li:nth-child(6)")) == 0

  // Decision is a guess too.
  for (kind, count) in [(".dead-ends", queues), (".guesses", endings + 1)] {
    expect tab.count(css("{kind} li")) == min(count, 5)
    expect tab.count(css("{kind} [aria-expanded]")) == if count > 5 { 1 } else { 0 }
    if count > 5 {
      tab.click(css("{kind} button", text: "Show {count - 5} more"))
    }

    expect tab.count(css("{kind} li")) == count
  }
}

test "Confirm all covers the columns that the notice hasn't shown yet" {
  tab = open_march(numbered_endings("Resolved", 8))
  tab.click("Confirm all")
  expect tab.count(css(".guesses")) == 0
}

test "a notice is short again for the next log" {
  tab = open_march(numbered_endings("Queue", 8))
  tab.click("Show 3 more")
  paste_log(tab, numbered_endings("Queue", 9))
  expect dead_end_notice(tab).size == 5
}
