import test_tabs { css, open_tab }
import ./page_helpers { names }

with test_tabs

test "the first draft's outcomes, flags and totals are those worked out by hand" {
  tab = open_tab("/")
  expect names(tab) == ["Maya", "Omar", "Nell", "Viktor", "Priya", "Theo"]
  expect tab.texts(css(".outcome")) == [
    "Written off on day 25",
    "Paid on day 6",
    "Written off on day 25",
    "Never settled",
    "Paid on day 11",
    "Written off on day 25",
  ]
  expect tab.texts(css(".flag p")) == [
    "Suspended without warning. Service stops on day 14, and no warning came first.",
    "Overdue forever. Your rules do nothing after day 10, and service stays on for free.",
    "New card never tried. A card is added on day 16, and no retry reaches it.",
  ]

  // Omar's $99 and Priya's $1,200, out of $19, three times $99 and twice $1,200.
  expect tab.texts(css(".scorecard dd"))
    == ["$1,299", "of $2,716 · 2 of 6 paid", "1", "customer", "1", "customer", "1", "customer"]
}

test "attempts, notices and days of unpaid service are those worked out by hand" {
  tab = open_tab("/")

  // Maya, Viktor, Priya and Theo are tried four times, Omar three times and Nell once. Service
  // goes unpaid for 14 days three times, 6 for Omar, 11 for Priya and 365 for Viktor.
  expect tab.texts(css(".costs dt")) == ["Attempts", "Notices sent", "Days of unpaid service"]
  expect tab.texts(css(".costs dd")) == ["20", "10", "424"]
  tab.click("Stress test")
  expect tab.texts(css(".costs dd")) == ["834", "420", "25,308"]
}

test "each script is given in words" {
  tab = open_tab("/")
  expect tab.texts(css(".case"))[0] == "Starter · No funds on a Monday"
  expect tab.texts(css(".script")) == [
    "Gets paid on Fridays, and it lasts 2 days.",
    "Adds a working card 4 days after being asked for a card.",
    "Never responds.",
    "Never responds.",
    "Pays by bank transfer 1 day after a warning.",
    "Adds a card with no funds on day 5. Adds a working card 2 days after being suspended.",
  ]
}
