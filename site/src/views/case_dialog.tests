import test_tabs { css, role }
import ./fixture { in_march, open_carriers, open_log, open_march, small_log }

with test_tabs

test "a card opens its case, whose stays add up to its duration" {
  tab = open_log(
    "9,Intake,2026-03-01 09:00\n9,Carrier,2026-03-02 11:30\n9,Closed,2026-03-04 09:00:20"
  )
  tab.click("Case 9, in Closed")
  expect tab.texts(css(".length")) == ["1 d 2 h 30 min", "1 d 21 h 30 min 20 s", "0 min"]
  expect tab.texts(css(".total b")) == ["3 d 20 s"]
  expect tab.texts(css("dialog li small"))[1] == "2 Mar 2026, 11:30 · line 2"
  tab.click("Close")
  expect tab.count(role(:dialog)) == 0
}

test "a case's history has its other fields, also after a reload" {
  tab = open_carriers()
  tab.reload()
  (case, carrier) = each(("B", "Vela"), ("E", "Not given"))
  tab.click("Case {case}, in Decision")
  expect tab.texts(css("dialog dt, dialog dd")) == ["Carrier", carrier, "Category", "Billing"]
}

test "opening a card pauses the replay" {
  tab = open_log()
  tab.click("Replay")
  tab.click("Case A, in Intake")
  tab.click("Close")
  expect tab.is_visible("Play")
}

test "tied events are marked, and the others aren't" {
  tab = open_log()
  tab.click("Case C, in Decision, order uncertain")
  expect tab.texts(css("dialog li:has(.badge) .stop")) == ["Carrier", "Decision"]
  expect tab.has_text(role(:dialog), "the log doesn't say which came first")
}

test "an open case is measured to the end of the log" {
  tab = open_log()
  tab.click("Case G, in Info")
  expect tab.texts(css(".length")) == ["2 d", "1 d", "8 d"]
  expect tab.texts(css(".total > *")) == ["Open so far, to the end of the log", "11 d"]
}

test "a merged status still shows how it was logged" {
  tab = open_log()
  tab.click("Merge “Provider” into “Carrier”")
  tab.click("Case E, in Decision")
  expect tab.texts(css("dialog li small"))[1] == "11 Mar 2026, 00:00 · line 18, as “Provider”"
}

test "the strip is divided as the case's time is" {
  set_time_limit(120s)
  tab = open_log()
  tab.click("Case G, in Info")
  widths = tab.bounding_boxes(css(".strip i")).map(box => box.width)
  expect widths.map(width => (width * 11.0 / widths.sum()).round()) == [2.0, 1.0, 8.0]
}

test "a case that may have been reopened says why it isn't quick" {
  tab = open_log("{small_log}\nA,Carrier,last week")
  tab.click("Case A, in Decision")
  expect tab.is_visible("Probably closed") and tab.has_text(role(:dialog), "may have reopened")
}

test "a same-day appeal is shown before its decision, and the case says why" {
  tab = open_march(in_march("E", [("Intake", 1), ("Decision", 5), ("Decision", 9), ("Appeal", 9)]))
  tab.click("Case E, in Decision, order uncertain")
  expect tab.texts(css(".length")) == ["4 d", "4 d", "0 min", "0 min"]
  expect tab.has_text(role(:dialog), "strays least from the route, of those that end closed.")
}

test "a stay that begins with a date alone shows its line" {
  tab = open_log("9,Intake,2026-03-02\n9,Carrier,2026-03-02 08:00\n9,Closed,2026-03-05 08:00")
  tab.click("Case 9, in Closed")
  expect tab.texts(css("dialog li small"))[0] == "2 Mar 2026, 08:00 · line 1"
}

test "whichever rows have only a date, each stay shows just its own line" {
  set_time_limit(120s)
  rows = [
    ("Intake", 2, 8), ("Carrier", 2, 9), ("Info", 3, 7), ("Carrier", 4, 8), ("Decision", 4, 9),
  ]
  lines = List.filled_by(rows.size, i => "line {i + 5}")
  vague: List<Int> = each([0], [1], [2], [3], [4], [0, 3], [1, 4], [0, 1, 2, 3, 4])
  var text = ""
  for i, (status, date, hour) in rows {
    text.add("9,{status},2026-03-0{date}{if vague.has(i) { "" } else { " {hour}:00+11:00" }}\n")
  }

  tab = open_march(text)
  tab.click(role(:tab, "Cases"))
  tab.click("9")
  expect tab.texts(css("dialog li small")).map(it => Text(it.cut_text("· ").1 else "")) == lines
}
