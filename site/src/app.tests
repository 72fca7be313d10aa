import test_tabs { css, open_tab, role, wait }
import ./views/fixture {
  choose_group, compare_by, downloaded, draw_route, figures, group_sizes, in_march, lanes,
  open_carriers, open_log, use_menu,
}

with test_tabs

test "the page opens on the sample, with a column for each status and a card for each case" {
  tab = open_tab("/")
  expect tab.texts(css(".about")) == ["An invented sample: 160 cases, 1 Sep 2026 to 14 Dec 2026"]
  expect tab.texts(css(".lane h3")).sorted() == [
    "Decision", "Escalated", "Intake", "Needs info", "Received", "Sent to carrier", "With carrier",
    "Withdrawn",
  ]
  expect tab.texts(css(".lane .count")).sum(count => count.to_int() else 0) == 160
}

test "the sample has a carrier and a category, which don't change its figures" {
  tab = open_tab("/")
  expect figures(tab) == ["31%", "1,515.6", "75", "12.9", "10"]
  tab.click(role(:tab, "Cases"))
  expect downloaded(tab)[0].ends_with(",Days,Carrier,Category")
}

test "the page fits a phone" {
  set_time_limit(120s)
  tab = open_tab("/")
  tab.resize(390, 800)
  expect not tab.overflows_horizontally(css("html"))
  for name in ["Paths", "Cases", "Compare"] {
    tab.click(role(:tab, name))
    expect not tab.overflows_horizontally(css("html"))
  }

  expect not tab.overflows_horizontally(css(".groups"))
  expect not tab.overflows_horizontally(css(`[role="tablist"]`))
}

test "random clicking never breaks the page" {
  set_time_limit(120s)
  tab = open_log()
  tab.run_random_steps(80)
}

test "nor does it while the page is narrowed" {
  set_time_limit(120s)
  tab = open_carriers()
  choose_group(tab, "Carrier", "Vela")
  compare_by(tab, "Category")
  tab.run_random_steps(60)
}

test "a saved log that no longer reads gives way to the sample" {
  tab = open_log()
  saved = tab.stored(:local, "log") else ""
  tab.store(:local, "log", each("\{", saved.replace("2026", "soon")))
  tab.reload()
  expect tab.has_text(css(".about"), "An invented sample")
}

// Every tenth case loops once, for 5 days, and every case has a tie that is listed backward.
test "a log of 32,000 rows is read, measured and replayed" {
  set_time_limit(120s)
  var text = "Case,Status,Time\n"
  for case in 0..10_000 {
    text.add("{case},Carrier,2026-03-01\n{case},Intake,2026-03-01\n{case},Decision,2026-03-11\n")
    if case % 10 == 0 {
      text.add("{case},Info,2026-03-06\n{case},Carrier,2026-03-08\n")
    }
  }

  tab = open_log(text)
  draw_route(tab, ["Intake", "Carrier", "Decision"])
  expect tab.texts(css(".figure")) == ["90%", "5,000", "10,000", "10", "10,000"]
  tab.click("Replay")
  wait(1s)
  expect lanes(tab) == "Intake 0, Carrier 10,000, Info 0, Decision 0"
}

// Each case has an account of its own, and case 777 alone takes a detour.
test "100,000 rows can be compared by a field that differs for every case" {
  set_time_limit(300s)
  var text = "Case,Status,Time,Account\n"
  for case in 0..49_999 {
    text.add("{case},Intake,2026-03-01,N{case}\n{case},Decision,2026-03-11,N{case}\n")
  }

  tab = open_log("{text}777,Info,2026-03-04,\n777,Intake,2026-03-06,")
  compare_by(tab, "Account")
  expect group_sizes(tab).starts_with("N777 1, N0 1, N1 1, N2 1,")
  expect downloaded(tab).size == 1 + 49_999
  tab.click("N777")
  expect tab.texts(css(".choice-bar p")) == ["1 of 49,999 cases"] and figures(tab)[1] == "7"
}

// Each case has one note between its two statuses, and another after them.
test "half of 100,000 rows can be ignored" {
  set_time_limit(300s)
  events = [("Intake", 1), ("Note", 3), ("Decision", 11), ("Note", 30)]
  tab = open_log(List.filled_by(25_000, case => in_march("{case}", events)).join(""))
  use_menu(tab, "Note", "Ignore this column")
  expect tab.is_visible("Note: 50,000 rows") and figures(tab) == ["100%", "0", "25,000", "10", "0"]
}

test "a large log with a date of 9999-12-31 is refused, and doesn't break the page" {
  set_time_limit(120s)
  tab = open_tab("/")
  tab.click("Paste a log")
  waiting = List.filled_by(37_000, case => "{case},Intake,2026-01-01\n").join("")
  tab.paste("Rows of the log", "{waiting}0,Closed,9999-12-31")
  expect tab.is_disabled("Build the board") and tab.has_text(role(:alert), "Is a year mistyped?")
}

// A heading's tooltip has its names, which the keyboard finds in the columns' menus.
test "whatever has a tooltip can take the focus, apart from the headings" {
  tab = open_tab("/")
  for name in ["Detours", "Repeated handoffs", "Paths", "Cases", "Compare"] {
    tab.click(role(:tab, name))
    expect tab.count(css(`[data-tip]:not(button, [tabindex="0"], h3)`)) == 0
  }
}
