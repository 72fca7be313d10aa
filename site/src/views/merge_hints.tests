import test_tabs { css, open_tab }
import ./fixture { closing_guess_notice, ending_in, open_march, use_menu }

with test_tabs

test "the sample's two pairs of synonyms are suggested, and nothing else is" {
  tab = open_tab("/")
  suggested: List<Text> = [
    "Merge “Received” into “Intake”",
    "Merge “Sent to carrier” into “With carrier”",
  ]
  expect tab.texts(css(".hints button")) == suggested
  for button in suggested { tab.click(button) }
  expect tab.count(css(".lane")) == 6 and tab.count(css(".hints button")) == 0
}

test "two outcomes that begin with Closed aren't suggested as one, but she can merge them" {
  tab = open_march(ending_in("F", "Closed - upheld") + ending_in("G", "Closed - no jurisdiction"))
  expect tab.texts(css(".hints button")).is_empty()
  use_menu(tab, "Closed - no jurisdiction", "Merge into Closed - upheld")
  expect closing_guess_notice(tab) == ["Closed - upheld: 2 cases", "Decision: 1 case"]
}
