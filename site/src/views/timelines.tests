import test_tabs { css, open_tab }
import ./page_helpers { choose, click_clause, in_lane, names, outcome, says_added }

with test_tabs

test "the first draft's outcomes, flags and totals are those worked out by hand" {
  tab = open_tab("/")
  expect names(tab) == ["Maya", "Omar", "Nell", "Viktor", "Priya", "Theo"]
  expect tab.texts(css(".outcome")) == [
    "Written off on day 25",
    "Paid on day 6",
    "Written off on day 25",
    "Never settled",
    "Paid on day 11",
    "Written off on day 25",
  ]
  expect tab.texts(css(".flag p")) == [
    "Suspended without warning. Service stops on day 14, and no warning came first.",
    "Overdue forever. Your rules do nothing after day 10, and service stays on for free.",
    "New card never tried. A card is added on day 16, and no retry reaches it.",
  ]

  // Omar's $99 and Priya's $1,200, out of $19, three times $99 and twice $1,200.
  expect tab.texts(css(".scorecard dd"))
    == ["$1,299", "of $2,716 · 2 of 6 paid", "1", "customer", "1", "customer", "1", "customer"]
}

test "attempts, notices and days of unpaid service are those worked out by hand" {
  tab = open_tab("/")

  // Maya, Viktor, Priya and Theo are tried four times, Omar three times and Nell once. Service
  // goes unpaid for 14 days three times, 6 for Omar, 11 for Priya and 365 for Viktor.
  expect tab.texts(css(".costs dt")) == ["Attempts", "Notices sent", "Days of unpaid service"]
  expect tab.texts(css(".costs dd")) == ["20", "10", "424"]
  tab.click("Stress test")
  expect tab.texts(css(".costs dd")) == ["834", "420", "25,308"]
}

test "each script is given in words" {
  tab = open_tab("/")
  expect tab.texts(css(".case"))[0] == "Starter · No funds on a Monday"
  expect tab.texts(css(".script")) == [
    "Gets paid on Fridays, and it lasts 2 days.",
    "Adds a working card 4 days after being asked for a card.",
    "Never responds.",
    "Never responds.",
    "Pays by bank transfer 1 day after a warning.",
    "Adds a card with no funds on day 5. Adds a working card 2 days after being suspended.",
  ]
}

test "the three suggested fixes clear the first draft's flags" {
  tab = open_tab("/")
  tab.click("Add a warning")
  expect says_added(tab, "Warn of suspension on day 11 (Starter or Team).")
  tab.click("Add a warning and a write-off")
  tab.click(in_lane("Theo", ".fix"))
  expect tab.count(css(".flag")) == 0 and tab.count(css(".clause")) == 10
  expect outcome(tab, "Viktor") == "Written off on day 28"
  expect outcome(tab, "Theo") == "Paid on day 16"
}

test "a suggested warning comes as far ahead as is asked for" {
  tab = open_tab("/")
  tab.type("Flag a cut-off unless warned", "14 days ahead")
  tab.click(in_lane("Nell", ".fix"))
  expect says_added(tab, "Warn of suspension on day 0 (Starter or Team).")
  expect tab.count(in_lane("Nell", ".flag")) == 0
}

test "a card change on day 59 doesn't put off a suspension on day 60, which is flagged" {
  tab = open_tab("/")
  tab.click("Follow C2")
  click_clause(tab, "C1")
  tab.type("Day", "60")
  tab.click("Edit Nell")
  tab.click("Add a step")
  tab.type("Step 1, days", "59")
  tab.click("Save")
  expect tab.texts(in_lane("Nell", ".flag p")) == [
    "Suspended without warning. Service stops on day 60, and no warning came first.",
    "Overdue forever. Your rules do nothing after day 60, and the invoice stays open.",
    "New card never tried. A card is added on day 59, and no retry reaches it.",
  ]
  tab.type("Stop at day", "59")
  expect outcome(tab, "Nell") == "Overdue"
  tab.type("Stop at day", "60")
  expect outcome(tab, "Nell") == "Suspended"
}

test "a fix says how many it gave a loss, against the draft just before it" {
  marked = each("never", "first draft", "Strict")
  tab = open_tab("/")
  if marked == "Strict" { choose(tab, "Strict") }
  if marked != "never" { tab.click("Mark as in force") }
  if marked == "Strict" { choose(tab, "First draft") }
  tab.click(css(".clause-group button", text: "Add a retry"))
  tab.type("When", "On a set day overdue")
  tab.type("Day", "30")
  tab.type("Then hold until", "Friday")
  for reason in ["Bank block", "Card expired", "Card closed"] { tab.click(reason) }
  tab.type("Attempts so far, to", "20")
  expect tab.texts(css(".clause.open :is(.sentence, .conditions)"))
    == ["Retry the card on the first Friday from day 30", "No funds"]
  tab.click(in_lane("Viktor", ".fix"))
  expect says_added(
    tab,
    "Warn of suspension on day 25 (Enterprise). Cancel and write off on day 28 (Enterprise).",
    hurt: "13",
  )
  expect tab.count(css(".toast[data-kind=warning]")) == 1
}
