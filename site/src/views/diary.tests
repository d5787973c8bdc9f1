import test_tabs { css, in_row, open_tab }
import ./page_helpers { click_clause, marks, open_diary }

with test_tabs

test "the diary tells a story in order, and leads to the clause behind a line" {
  tab = open_tab("/")
  open_diary(tab, "Priya")
  expect tab.texts(css(".diary .date"))
    == ["Day 0 Mon", "Day 1 Tue", "Day 3 Thu", "Day 6 Sun", "Day 9 Wed", "Day 10 Thu", "Day 11 Fri"]
  expect tab.texts(css(".diary .line"))[4..] == [
    "Attempt 4 fails on card 1: a bank block",
    "A warning of suspension is sent",
    "The customer pays by bank transfer",
  ]
  tab.click("Edit N3")
  expect tab.texts(css(".clause.open .tag")) == ["N3"]
}

test "the diary stops where the timelines do" {
  tab = open_tab("/")
  open_diary(tab, "Priya")
  tab.type("Stop at day", "2")
  expect tab.texts(css(".diary .line"))[1..] == ["A reminder is sent", "A retry is scheduled"]
}

test "a year of daily retries is cut to 60 lines, and the rest are counted" {
  tab = open_tab("/")
  click_clause(tab, "R1")
  tab.type("Days to wait", "1")
  tab.type("Attempts so far, to", "20")
  open_diary(tab, "Viktor")

  // There are 366 attempts, a reminder, a warning and tomorrow's retry.
  expect tab.count(css(".diary .line")) == 60 and tab.is_visible("…and 309 more.")
}

test "a suspension that comes after the diary's first 60 lines can be read with the keyboard" {
  tab = open_tab("/")
  tab.click("Follow C2")
  click_clause(tab, "R1")
  tab.type("Days to wait", "1")
  tab.type("Attempts so far, to", "20")
  click_clause(tab, "C1")
  tab.type("Day", "60")
  tab.press_in(in_row("Maya", "Day by day"), "enter")
  tab.click("Edit Maya")
  tab.type("Gets paid", "No payday")
  tab.click("Save")
  expect not tab.is_visible("Service is suspended")
  tab.press_in("Show the rest", "enter")
  expect tab.is_visible("Service is suspended") and tab.is_visible("Edit C1")
}

test "all that a mouse can read from a timeline's marks, a keyboard can read from its diary" {
  // With a retry each day, these stories end on either side of the diary's 60th line.
  write_off_day = each(5, 55, 56, 60)
  tab = open_tab("/")
  click_clause(tab, "R1")
  tab.type("Days to wait", "1")
  tab.type("Attempts so far, to", "20")
  click_clause(tab, "C2")
  tab.type("Day", "{write_off_day}")
  tab.click("Enterprise")
  tab.press_in(in_row("Viktor", "Day by day"), "enter")
  if tab.is_visible("Show the rest") { tab.press_in("Show the rest", "enter") }

  lines = tab.texts(css(".diary .line"))
  tips = marks(tab, "Viktor")
  expect lines.size == tips.size
  for i, tip in tips { expect tip.contains(lines[i]) }
}
