import test_tabs { css, open_tab }

with test_tabs

test "the page opens on the sample, with a column for each status and a card for each case" {
  tab = open_tab("/")
  expect tab.texts(css(".about")) == ["An invented sample: 160 cases, 1 Sep 2026 to 14 Dec 2026"]
  expect tab.texts(css(".lane h3")).sorted() == [
    "Decision", "Escalated", "Intake", "Needs info", "Received", "Sent to carrier", "With carrier",
    "Withdrawn",
  ]
  expect tab.texts(css(".lane .count")).sum(count => count.to_int() else 0) == 160
}
