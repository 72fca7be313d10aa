// Does what README.md tells a newcomer to do, and expects what it says will follow.
import test_tabs { css, open_tab }
import ./log/example_logs { log_of }
import ./log/timestamps
import ./views/fixture { table_rows, use_menu }

const readme: Str = embed "../../README.md"

// The text after `start`, up to the next `end`.
fn between(start: Str, end: Str) -> Str {
  (readme.cut_text(start).1 else panic("README.md has no {start}")).cut_text(end).0
}

// What's between each pair of these marks.
fn marked(text: Str, mark: Str) -> List<Text> {
  pieces = text.split_text(mark).list()
  List.filled_by(pieces.size / 2, i => Text(pieces[2 * i + 1]))
}

test "the small log and the steps give the figures that README.md says" with test_tabs {
  set_time_limit(120s)
  guide = between("## Try it", "###")
  [paste, build, merge, card, first, second, third, finish, confirm] =
    marked(guide, "**") else panic("the steps name other controls")

  tab = open_tab("/")
  tab.click(paste)
  tab.paste("Rows of the log", between("```csv\n", "```"))
  tab.click(build)
  use_menu(tab, "Received", merge)
  tab.drag(card, css("h3", text: first))
  for stop in [second, third] { tab.drag(css(".placed"), css("h3", text: stop)) }
  tab.click(finish)
  tab.click(confirm)

  table = between("|-|-|-|\n", "\n\n").lines().map(row => row.split('|').map(it => Text(it.trim())))
  expect tab.texts(css(".figures dt")) == table.map(cells => cells[1])
  expect tab.texts(css(".figure")) == table.map(cells => cells[2])
  expect table_rows(tab) == ["{between("B's detour as `", "`")} | Loop | 1 | 1 | 16 46%"]
}

fn examples_of(part: Str) -> List<Text> { marked(between("- A {part} can be", "\n- "), "`") }

test "every way to write a time that README.md gives is read, and “10:00 EST” isn't" {
  (dates, clocks, zones) = (examples_of("date"), examples_of("clock"), examples_of("zone"))
  expect [dates.size, clocks.size, zones.size] == [7, 4, 6]
  read = timestamps.parse(_, :day_first)
  for date in dates {
    expect read(date) == read("2026-03-09")
    for clock in clocks {
      for gap in [" ", "T"] {
        expect read("{date}{gap}{clock}") == read("2026-03-09 14:05")
      }

      for zone in zones { expect read("{date} {clock} {zone}")?.offset is not none }
    }
  }

  unread = "2026-03-09 {between("whose time ends in `", "`")}"
  expect log_of("A,Intake,2026-03-09\nA,Sent,{unread}").skipped.map(row => row.fault)
    == [:bad_time("2026-03-09 10:00 EST")]
}
