import test_tabs { css, open_tab }
import ./page_helpers { choose, sentences }

with test_tabs

test "the first draft is listed in words, under its three headings" {
  tab = open_tab("/")
  expect tab.texts(css(".clause-group h3")) == ["Retries", "Notices", "Cut-offs"]
  expect tab.texts(css(".clause .tag")) == ["R1", "N1", "N2", "N3", "C1", "C2"]
  expect sentences(tab) == [
    "Retry the card 3 days after a failed attempt",
    "Send a reminder 1 day after a failed attempt",
    "Ask for a new card on the day of a failed attempt",
    "Warn of suspension 1 day after a failed attempt",
    "Suspend service on day 14",
    "Cancel and write off on day 25",
  ]
  expect tab.texts(css(".conditions > span"))[..3]
    == ["Attempts 1 to 3", "No funds or Bank block", "Attempt 1"]
}

test "a clause that reaches nobody says so" {
  tab = open_tab("/")
  expect tab.count(css(".idle")) == 0
  tab.click("Follow R1")
  expect tab.texts(css(".clause:has(.idle) .tag")) == ["N3"]
}

test "with no rules, everyone is overdue forever and each heading says why" {
  tab = open_tab("/")
  choose(tab, "No rules")
  expect tab.count(css(".none-yet")) == 3
  expect tab.texts(css(".scorecard dt + dd")) == ["$0", "0", "6", "1"]
}
