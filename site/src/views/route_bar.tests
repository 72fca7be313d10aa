import test_tabs { BrowserTab, css, wait }
import ./fixture { begin_route, draw_route, open_log, paste_log, small_log, use_menu }

with test_tabs

const tray = css(".route-bar .sample-card")

fn route(tab: BrowserTab) -> Text { tab.texts(css(".route-bar .stop")).join(" > ") }

fn hover_over(tab: BrowserTab, lane: Int, time: Duration) {
  for x in [30.0, 40.0] { tab.point_at(css("#lane-{lane}"), x, 70.0) }
  wait(time)
}

test "the route is a guess until one is drawn, and cases are then measured against that" {
  tab = open_log()
  expect route(tab) == "Intake > Carrier > Decision" and tab.has_text(css(".route-bar"), "a guess")
  draw_route(tab, ["Intake", "Provider", "Decision"])
  tab.reload()
  expect route(tab) == "Intake > Provider > Decision"
  expect not tab.has_text(css(".route-bar"), "a guess")
  expect tab.texts(css(".lane .role"))
    == ["Stop 1", "Off route", "Stop 2", "Off route", "Stop 3 · closes"]
  expect tab.texts(css(".arrow.route span")) == ["1", "1"]
}

test "the card can be dropped on each column in turn" {
  set_time_limit(120s)
  tab = open_log()
  tab.drag(tray, css("#lane-0 footer"))
  for lane in [3, 0, 4] { tab.drag(css(".placed"), css("#lane-{lane} footer")) }
  tab.click("Use this route")
  expect route(tab) == "Intake > Info > Decision"
}

test "in one long drag, the columns that the card rests on are stops, and those it passes aren't" {
  set_time_limit(120s)
  tab = open_log()
  tab.point_at(tray, 10.0, 10.0)
  tab.pointer_down()
  for (lane, time) in [(0, 1s), (1, 400ms), (2, 1s), (3, 400ms), (4, 10ms)] {
    hover_over(tab, lane, time)
  }

  tab.pointer_up()
  expect route(tab) == "Intake > Provider > Decision"
}

test "a drag that's given up adds no stop" {
  set_time_limit(120s)
  tab = open_log()
  tab.point_at(tray, 10.0, 10.0)
  tab.pointer_down()
  hover_over(tab, 1, 100ms)
  tab.press("escape")
  tab.pointer_up()
  wait(2s)
  expect route(tab) == "" and tab.count(css(".ghost-card")) == 0
}

test "a half-drawn route can't be used, and canceling it changes nothing" {
  tab = open_log()
  begin_route(tab, ["Info", "Intake"])
  tab.click("Take back a stop")
  expect route(tab) == "Info" and tab.is_disabled("Use this route")
  tab.click("Cancel")
  expect route(tab) == "Intake > Carrier > Decision" and tab.is_disabled("Undo")
}

test "a draft survives a merge, but not another log" {
  tab = open_log()
  begin_route(tab, ["Provider", "Info"])
  use_menu(tab, "Provider", "Merge into Carrier")
  expect route(tab) == "Info"
  paste_log(tab, "{small_log}\nH,Intake,2026-03-09")
  expect route(tab) == "Intake > Carrier > Decision"
}

test "ending the route at a column doesn't close the cases that wait there" {
  tab = open_log()
  draw_route(tab, ["Intake", "Info"])
  expect tab.has_text(css(".stage"), "The route ends at Info, where cases count as open.")
}

test "a finger can draw the route, and merge two columns" {
  set_time_limit(120s)
  tab = test_tabs.open_blank_tab()
  tab.add_touch_screen()
  tab.visit("/")
  paste_log(tab, small_log)
  tab.finger_down(tray, 10.0, 10.0)
  wait(1s)
  for lane in [0, 2, 4] {
    tab.finger_move(css("#lane-{lane}"), 30.0, 70.0)
    wait(1s)
  }

  tab.finger_up()
  tab.click("Use this route")
  expect route(tab) == "Intake > Provider > Decision"

  tab.finger_down(css("h3", text: "Provider"), 5.0, 5.0)
  wait(1s)
  tab.finger_move(css("#lane-1"), 30.0, 70.0)
  tab.finger_up()
  expect route(tab) == "Intake > Carrier > Decision"
}
