// An answer takes its button away, and another column's button can slide under the pointer.
import test_tabs { BrowserTab, css, in_row, wait }
import ./fixture { dead_end_notice, ending_in, figures, open_march, use_menu }

with test_tabs

test "a double-click on Count as closed closes only that column, and a later click closes the next" {
  set_time_limit(120s)
  tab = open_march(ending_in("B", "Not upheld") + ending_in("C", "Needs info", date: 9))
  tab.resize(1280, 800)
  button = in_row("Not upheld", "Count as closed")
  place = tab.bounding_box(button)
  tab.double_click(button)
  expect figures(tab)[1..3] == ["22", "1"]
    and dead_end_notice(tab) == ["Needs info: 1 case, 22 days"]

  // The second click did land on the other button.
  expect (tab.bounding_box("Count as closed").x - place.x).abs() < place.width / 2.0
  if each(false, true) {
    tab.click("Undo")
    expect dead_end_notice(tab).size == 2 and figures(tab)[1..3] == ["48", "0"]
  } else {
    tab.click("Count as closed")
    expect dead_end_notice(tab).is_empty() and figures(tab)[1..3] == ["0", "2"]
  }
}

// Each list above the board has several columns, whose names are about as wide as each other.
fn open_crowded() -> BrowserTab {
  var rows = ""
  for name in ["Queue", "Resolved", "Note"] {
    for n in 1..=3 { rows.add(ending_in("{name}{n}", "{name} {n}", date: n + 4)) }
  }

  tab = open_march(rows)
  tab.resize(1280, 800)
  for n in 1..=3 { use_menu(tab, "Note {n}", "Ignore this column") }
  tab
}

fn decisions(tab: BrowserTab) -> Text? { tab.stored(:local, "setup") }

test "a double-click on any button above the board decides just what one click does" {
  set_time_limit(120s)
  tab = open_crowded()
  var buttons: List<Text> = [css(".guesses p button")]
  for place in 1..=3 {
    buttons.push(css(".hints button:nth-of-type({place})"))
    buttons.push(css(".ignored-bar li:nth-child({place}) button"))
    for notice in [".guesses", ".dead-ends"] {
      for end in ["first", "last"] {
        buttons.push(css("{notice} li:nth-child({place}) button:{end}-child"))
      }
    }
  }

  before = decisions(tab)
  for button in buttons {
    tab.click(button)
    once = decisions(tab)
    tab.click("Undo")
    tab.double_click(button)
    expect once != before and (button, decisions(tab)) == (button, once)
    tab.click("Undo")
    expect decisions(tab) == before
  }
}

test "separate clicks, taps and key presses each answer" {
  set_time_limit(120s)
  tab = open_crowded()
  way = each("click", "tap", "enter", "space")
  for left in reverse 0..3 {
    button = css(".dead-ends li:first-child button:first-child")
    match way {
      "click" => tab.click(button)
      "tap" => {
        wait(1s)
        tab.tap(button)
      }
      else => tab.press_in(button, way)
    }

    expect dead_end_notice(tab).size == left
  }
}
