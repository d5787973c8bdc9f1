import test_tabs { css, open_tab, wait }
import ./views/page_helpers { click_clause, in_lane, marks, outcome }

with test_tabs

test "stopping on a day shows what's scheduled, and the next day's payment cancels it" {
  tab = open_tab("/")
  tab.type("Stop at day", "5")
  expect outcome(tab, "Omar") == "Overdue"
  expect marks(tab, "Omar")[4..] == [
    "Day 6, Tuesday. A retry is scheduled (R1)",
    "Day 14, Wednesday. A suspension is scheduled (C1)",
    "Day 25, Sunday. A write-off is scheduled (C2)",
  ]
  tab.type("Stop at day", "6")
  expect outcome(tab, "Omar") == "Paid on day 6"
  expect tab.count(in_lane("Omar", ".pending")) == 0
    and tab.count(in_lane("Omar", ".canceled")) == 2
  tab.type("Stop at day", "14")
  expect outcome(tab, "Nell") == "Suspended" and outcome(tab, "Viktor") == "Overdue"
  tab.click("Show all")
  expect outcome(tab, "Viktor") == "Never settled"
}

test "play runs from day 0, can be paused, and ends by showing everything" {
  tab = open_tab("/")
  tab.click("Play")
  expect tab.is_visible("Day 0")
  wait(1300ms)
  tab.click("Pause")
  wait(5s)
  expect tab.is_visible("Day 3")
  tab.click("Play")
  wait(500ms)
  expect tab.is_visible("Day 4")
  wait(15s)
  expect tab.is_visible("Play") and outcome(tab, "Viktor") == "Never settled"
}

test "an edit that ends the axis before the chosen day shows the whole story" {
  tab = open_tab("/")
  tab.type("Stop at day", "24")
  click_clause(tab, "C2")
  tab.type("Day", "15")
  expect tab.texts(css(".ticks > span")).last() == "21"
  expect tab.is_visible("Days overdue") and outcome(tab, "Viktor") == "Never settled"
}
