// Logs with a field that could be mistaken for the case number, the status or the time. No field is
// chosen by hand.
import test_tabs { BrowserTab, css }
import ./fixture { draw_route, figures, in_march, open_log }

with test_tabs

fn open_routed(text: Str) -> BrowserTab {
  tab = open_log(text)
  draw_route(tab, ["Intake", "Sent", "Decision"])
  tab
}

fn two_cases(first: Str, second: Str) -> List<Text> {
  text = in_march(first, [("Intake", 1), ("Sent", 2), ("Decision", 5)])
    + in_march(second, [("Intake", 6), ("Sent", 7), ("Decision", 9)])
  text.lines().map(line => Text(line))
}

test "the provider, the type, a phone or the officer isn't taken for the case number" {
  header = each(
    "No,Status,Time,Provider",
    "Reference,Status,Time,Complaint type",
    "ID,Status,Time,Phone number",
    "Case officer,Case number,Status,Time",
  )
  rows = two_cases("1", "2")
    .map(row => if header.starts_with("Case officer") { "Vela,{row}" } else { "{row},Vela" })
  tab = open_routed("{header}\n{rows.join("\n")}")
  expect tab.has_text(css(".about"), ": 2 cases,")
    and figures(tab) == ["100%", "0", "2", "3.5", "0"]
}

test "nor is an ID that only numbers the rows" {
  rows = two_cases("K-1", "K-2")
  tab = open_routed(
    "ID,Case key,Status,Time\n" + List.filled_by(6, i => "{i + 1},{rows[i]}").join("\n")
  )
  expect tab.texts(css(".case-card .id")) == ["K-1", "K-2"]
}
