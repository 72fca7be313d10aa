import test_tabs { BrowserTab, css, role, wait }
import ./fixture { open_log }

with test_tabs

fn moves(tab: BrowserTab, selector: Str) -> List<Text> {
  tab.texts(css("{selector} span")).sorted()
}

test "the arrows count the moves so far, by their kind" {
  tab = open_log()
  expect moves(tab, ".above .route") == ["3", "4"]
  expect moves(tab, ".above .detour") == ["1", "1", "3"]
  expect moves(tab, ".below .detour") == ["2"]
  expect tab.name_of(css(".arrow.shortcut")) == "Intake to Decision: 1 move"
  expect tab.is_visible(role(:img, "Carrier to Decision: 3 moves, 1 in uncertain order"))
  tab.type("Time in the log", "40")
  expect moves(tab, ".arrow") == ["1"]
}

test "an arrow that rests only on a tie is dashed" {
  tab = open_log("A,Intake,2026-03-01\nA,Closed,2026-03-01")
  expect tab.count(css(".arrow.uncertain")) == 1
  expect open_log().count(css(".arrow.uncertain")) == 0
}

test "an arrow reaches from one of its columns to the other" {
  set_time_limit(120s)
  tab = open_log()
  arrow = tab.bounding_box(css(".below .arrow"))
  lanes = tab.bounding_boxes(css(".lane"))
  ends = [arrow.x, arrow.x + arrow.width]
  expect ends.map(x => lanes.find_where(lane => lane.x < x < lane.x + lane.width) else -1) == [1, 3]
}

test "a tangled log draws its busiest arrows, and says so" {
  rows =
    List.filled_by(42, n => "{n},s{n / 6},2026-03-01\n{n},s{(n / 6 + n % 6 + 1) % 7},2026-03-02")
  tab = open_log("Case,Status,Time\n" + rows.join("\n"))
  expect tab.count(css(".arrow")) == 30
  expect tab.is_visible("Only the 30 busiest of 42 arrows are drawn.")
}

test "the keyboard reaches an arrow's tooltip, which alone counts its uncertain moves" {
  set_time_limit(120s)
  tab = open_log("A,Intake,2026-03-01\nA,Closed,2026-03-01")
  tab.press_in("Change Intake", "shift+tab")
  wait(1s)
  expect tab.texts(role(:tooltip)) == ["Intake to Closed: 1 move, 1 in uncertain order"]
}
