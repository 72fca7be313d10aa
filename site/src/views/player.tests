import test_tabs { css, open_tab, wait }
import ./fixture { lanes, open_log, small_log }

with test_tabs

// The small log lasts 30 days, so a day is 40 steps.
test "the slider shows each card where the log had it" {
  tab = open_log()
  tab.type("Time in the log", "400")
  expect tab.texts(css(".clock")) == ["11 Mar 2026, 00:00"]
  expect lanes(tab) == "Intake 0, Carrier 0, Provider 1, Info 1, Decision 2"
  expect tab.texts(css(".case-card .id")) == ["A", "B", "C", "E"]
  expect tab.texts(css(".case-card small")) == ["1 d", "0 d"]
  expect tab.texts(css(".case-card.uncertain .id")) == ["C"]
  expect tab.texts(css(".case-card.detour .id")) == ["B", "E"]
}

test "each card is drawn inside its own column" {
  set_time_limit(120s)
  tab = open_log()
  wait(1s)
  for (id, column) in [("F", 0), ("G", 3), ("A", 4)] {
    card = tab.bounding_box(css(".case-card .id", text: id))
    expect tab.bounding_boxes(css(".lane")).find_where(lane => lane.overlaps(card)) == column
  }
}

test "a replay starts over, can be paused, and stops by itself at the end" {
  tab = open_log()
  tab.click("Replay")
  expect lanes(tab) == "Intake 1, Carrier 0, Provider 0, Info 0, Decision 0"
  wait(4050ms)
  tab.click("Pause")
  wait(5s)
  expect tab.texts(css(".clock")) == ["4 Mar 2026, 00:00"]
  tab.click("Fast")
  tab.click("Play")
  wait(14s)
  expect tab.texts(css(".clock")) == ["31 Mar 2026, 00:00"] and tab.is_visible("Replay")
}

test "a new log plays by itself, unless less motion is asked for" {
  set_time_limit(120s)
  is_reduced = each(false, true)
  tab = open_tab("/")
  tab.set_reduced_motion(is_reduced)
  tab.click("Paste a log")
  tab.type("Rows of the log", small_log)
  tab.click("Build the board")
  expect tab.is_visible(if is_reduced { "Replay" } else { "Pause" })
}

test "a log of one moment can be replayed" {
  tab = open_log("A,Intake,2026-03-01")
  tab.click("Replay")
  wait(1s)
  expect lanes(tab) == "Intake 1"
}

test "a full column says how many cards it doesn't draw" {
  tab = open_log(List.filled_by(10, case => "{case},Intake,2026-03-01").join("\n"))
  expect tab.count(css(".case-card")) == 7 and tab.texts(css(".more")) == ["and 3 more"]
}
