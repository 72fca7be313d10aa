import test_tabs { BrowserTab, css, open_tab }
import ./fixture {
  case_row, figures, in_march, lanes, open_log, open_march, paste_log, small_log, table_rows,
  use_menu,
}

with test_tabs

const apart = "Intake 1, Carrier 0, Provider 0, Info 1, Decision 5"
const merged = "Intake 1, Carrier 0, Info 1, Decision 5"

test "merging adds the columns' days together, and can be undone, redone and reversed" {
  tab = open_log()
  expect tab.is_disabled("Undo")
  use_menu(tab, "Provider", "Merge into Carrier")
  expect lanes(tab) == merged and tab.texts(css(".lane footer"))[1] == "21 days in all"
  tab.click("Undo")
  expect lanes(tab) == apart
  tab.click("Redo")
  tab.reload()
  expect lanes(tab) == merged
  use_menu(tab, "Carrier", "Separate Provider")
  expect lanes(tab) == apart
}

test "a heading merges when it's dropped on another column, and not otherwise" {
  set_time_limit(120s)
  tab = open_log()
  heading = css("h3", text: "Provider")
  for elsewhere in ["h1", "#lane-2 footer"] { tab.drag(heading, css(elsewhere)) }
  expect lanes(tab) == apart and tab.is_disabled("Undo")

  tab.point_at(heading, 5.0, 5.0)
  tab.pointer_down()
  tab.point_at(css("#lane-1"), 30.0, 100.0)
  tab.point_at(css("#lane-1"), 40.0, 100.0)
  expect tab.texts(css(".lane.target h3")) == ["Carrier"]
  tab.press("escape")
  tab.pointer_up()
  expect lanes(tab) == apart and tab.count(css(".ghost-card")) == 0

  tab.drag(heading, css("#lane-1 footer"))
  expect lanes(tab) == merged
}

test "a log in another language has no closing column until she names one" {
  tab = open_log("1,Recibida,2026-03-01\n1,Cerrada,2026-03-02")
  expect tab.has_text(css(".stage"), "every case counts as open")
  use_menu(tab, "Cerrada", "Count cases here as closed")
  expect tab.texts(css(".lane .role")) == ["Stop 1", "Stop 2 · closes"]
  expect not tab.has_text(css(".stage"), "every case counts as open")
}

test "merges carry over to the next log, unless she says not" {
  tab = open_log()
  use_menu(tab, "Provider", "Merge into Carrier")
  paste_log(tab, small_log)
  expect lanes(tab) == merged and tab.is_disabled("Undo")
  tab.click("Paste a log")
  tab.type("Rows of the log", small_log)
  tab.click("Keep my merges, my route and my closing answers")
  tab.click("Build the board")
  expect tab.count(css(".lane")) == 5
}

test "two tabs see each other's merges, and neither can undo the other's" {
  first = open_log()
  second = open_tab("/")
  use_menu(first, "Provider", "Merge into Carrier")
  use_menu(second, "Info", "Merge into Carrier")
  expect [lanes(first), lanes(second)].all(it => it == "Intake 1, Carrier 1, Decision 5")
  expect first.is_disabled("Undo")
}

test "a long heading takes a second line, and isn't cut at the first" {
  set_time_limit(120s)
  tab = open_march(in_march("B", [("Intake", 1), ("Closed - no jurisdiction", 3)]))
  tab.resize(390, 800)
  (short, long) = (css("h3", text: "Intake"), css("h3", text: "Closed - no jurisdiction"))
  expect not tab.overflows_horizontally(long)
  expect (tab.bounding_box(long).height / tab.bounding_box(short).height).round() == 2.0
}

test "whatever the headings' lengths, they fit their columns and the cards are level below them" {
  set_time_limit(120s)
  names = List.filled_by(5, n => "word ".repeat(n * n) + "end")
    + List.filled_by(3, n => "W".repeat(10 << n))
  tab = open_log("Case,Status,Time\n" + names.map(name => in_march(name, [(name, 1)])).join(""))
  for width in [1600, 390] {
    tab.resize(width, 800)
    tops = tab.bounding_boxes(css(".case-card")).map(card => card.y)
    expect tops == List.filled(names.size, tops[0])
    expect tab.bounding_boxes(css(".lane header > *")).all(box => box.y + box.height <= tops[0])
    expect names.all(name => not tab.overflows_horizontally(css("h3", text: name)))
  }
}

test "a kept merge still holds, and can be separated, in a log that lacks its main status" {
  referred = in_march("2", [("Intake", 1), ("Referral completed", 2)])
  tab = open_log(in_march("1", [("Intake", 1), ("With carrier", 2)]) + referred)
  use_menu(tab, "Referral completed", "Merge into With carrier")
  paste_log(tab, referred)
  expect figures(tab)[2] == "0" and lanes(tab) == "Intake 0, with carrier 1"
  use_menu(tab, "with carrier", "Separate Referral completed")
  expect lanes(tab) == "Intake 0, Referral completed 1"
}

fn needing_info() -> Text {
  in_march("E", [
    ("Intake", 1),
    ("Needs info", 2),
    ("Needs\u{a0}info", 3),
    ("Carrier", 4),
    ("Decision", 5),
  ])
}

test "a space that doesn't break makes no second column" {
  tab = open_march(needing_info())
  expect tab.count(css(".lane")) == 4
  expect table_rows(tab) == ["Intake → Needs info → Carrier | Side trip | 1 | 1 | 2 6%"]
  expect case_row(tab, "E") == "E | Intake → Needs info → Carrier → Decision | Closed | 2 | 4"
}

test "nor does it make a second case, which would hide a reopening" {
  tab = open_march(
    in_march("TC 1", [("Intake", 1), ("Decision", 2)]) + in_march("TC\u{a0}1", [("Carrier", 9)])
  )
  expect tab.has_text(css(".about"), "2 cases") and figures(tab)[2] == "0"
}

test "what was saved about a status with such a space still holds, and can be changed" {
  tab = open_log(in_march("A", [("Intake", 1), ("On\u{a0}hold", 2), ("Caso\u{a0}cerrado", 3)]))
  saved = `{"merged_into":{"on~hold":"intake"},"closes":{"caso~cerrado":true},"route":["intake","caso~cerrado"]}`
  tab.store(:local, "setup", saved.replace("~", "\u{a0}"))
  tab.reload()
  expect tab.texts(css(".lane .role")) == ["Stop 1 · 2 names", "Stop 2 · closes"]
  expect figures(tab)[2] == "1" and not tab.has_text(css(".stage"), "This is a guess")

  use_menu(tab, "Caso cerrado", "Count cases here as open")
  use_menu(tab, "Intake", "Separate On hold")
  tab.reload()
  expect figures(tab)[2] == "0" and tab.count(css(".lane")) == 3
}
