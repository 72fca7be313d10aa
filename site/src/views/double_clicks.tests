// An answer takes its button away, and another column's button can slide under the pointer.
import test_tabs { BrowserTab, css, in_row, wait }
import ./fixture { draw_route, figures, ignore, in_march, notice, open_log }

with test_tabs

fn ending_in(case: Str, status: Str, date: Int) -> Text {
  in_march(case, [("Intake", 1), ("Sent", 2), (status, date)])
}

test "a double-click on Count as closed closes only that column, and a later click closes the next" {
  set_time_limit(120s)
  tab = open_log(
    "Case,Status,Time\n"
      + ending_in("A", "Decision", 31)
      + ending_in("B", "Not upheld", 5)
      + ending_in("C", "Needs info", 9)
  )
  tab.resize(1280, 800)
  draw_route(tab, ["Intake", "Sent", "Decision"])
  button = in_row("Not upheld", "Count as closed")
  place = tab.bounding_box(button)
  tab.double_click(button)
  expect figures(tab)[1..3] == ["22", "1"] and notice(tab) == ["Needs info: 1 case, 22 days"]

  // The second click did land on the other button.
  expect (tab.bounding_box("Count as closed").x - place.x).abs() < place.width / 2.0
  if each(false, true) {
    tab.click("Undo")
    expect notice(tab).size == 2 and figures(tab)[1..3] == ["48", "0"]
  } else {
    tab.click("Count as closed")
    expect notice(tab).is_empty() and figures(tab)[1..3] == ["0", "2"]
  }
}

// Each list above the board has several columns, whose names are about as wide as each other.
fn open_crowded() -> BrowserTab {
  var text = "Case,Status,Time\n" + ending_in("A", "Decision", 31)
  for name in ["Queue", "Resolved", "Note"] {
    for n in 1..=3 { text.add(ending_in("{name}{n}", "{name} {n}", n + 4)) }
  }

  tab = open_log(text)
  tab.resize(1280, 800)
  draw_route(tab, ["Intake", "Sent", "Decision"])
  for n in 1..=3 { ignore(tab, "Note {n}") }
  tab
}

fn decisions(tab: BrowserTab) -> Text? { tab.stored(:local, "setup") }

test "a double-click on any button above the board decides just what one click does" {
  set_time_limit(120s)
  tab = open_crowded()
  var buttons: List<Text> = [css(".guesses p button")]
  for place in 1..=3 {
    buttons.push(css(".hints button:nth-of-type({place})"))
    buttons.push(css(".ignored-bar li:nth-child({place}) button"))
    for notice in [".guesses", ".dead-ends"] {
      for end in ["first", "last"] {
        buttons.push(css("{notice} li:nth-child({place}) button:{end}-child"))
      }
    }
  }

  before = decisions(tab)
  for button in buttons {
    tab.click(button)
    once = decisions(tab)
    tab.click("Undo")
    tab.double_click(button)
    expect once != before and (button, decisions(tab)) == (button, once)
    tab.click("Undo")
    expect decisions(tab) == before
  }
}

test "separate clicks, taps and key presses each answer" {
  set_time_limit(120s)
  tab = open_crowded()
  way = each("click", "tap", "enter", "space")
  for left in reverse 0..3 {
    button = css(".dead-ends li:first-child button:first-child")
    match way {
      "click" => tab.click(button)
      "tap" => {
        wait(1s)
        tab.tap(button)
      }
      else => tab.press_in(button, way)
    }

    expect notice(tab).size == left
  }
}
