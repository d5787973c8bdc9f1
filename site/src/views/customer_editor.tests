import test_tabs { css, open_tab }
import ./page_helpers { in_lane, names, outcome }

with test_tabs

test "a new customer is previewed as they're scripted, and then gets a timeline" {
  tab = open_tab("/")
  tab.click("Script a customer")
  tab.type("Name", "  Ines ")
  tab.type("Plan", "Enterprise, $1,200")
  tab.type("Renewal fails for", "Bank block")
  expect tab.texts(css(".preview .badge")) == ["Overdue forever"]
  tab.click("Add a step")
  tab.type("Step 1, move", "Sorts it out with the bank")
  tab.type("Step 1, days", "4")

  // The reminder is on day 1, so they call on day 5, in time for the retry on day 6.
  expect tab.texts(css(".preview h3")) == ["Under your rules: Paid on day 6"]
  tab.click("Save")
  expect names(tab).last() == "Ines" and outcome(tab, "Ines") == "Paid on day 6"
  expect tab.count(in_lane("Ines", ".is-call_bank")) == 1
  expect tab.texts(css(".scorecard dd"))[..2] == ["$2,499", "of $3,916 · 3 of 7 paid"]
}

test "a customer needs a name" {
  tab = open_tab("/")
  tab.click("Script a customer")
  tab.type("Name", "   ")
  tab.press_in("Name", "enter")
  expect tab.is_disabled("Save") and names(tab).size == 6
}

test "an edit only counts once it's saved" {
  tab = open_tab("/")
  tab.click("Edit Maya")
  tab.type("Days the money lasts", "3")
  tab.press("escape")
  expect outcome(tab, "Maya") == "Written off on day 25"
  tab.click("Edit Maya")
  expect tab.value("Days the money lasts") == "2"
  tab.type("Days the money lasts", "3")
  tab.click("Save")
  expect outcome(tab, "Maya") == "Paid on day 6" and names(tab).size == 6
}

test "a number out of range stops the save" {
  tab = open_tab("/")
  tab.click("Edit Omar")
  tab.type("Step 1, days", "0")
  tab.click("Save")
  expect tab.count(css("dialog")) == 1 and tab.is_disabled("Undo")
}

test "deleting the first step keeps the second" {
  tab = open_tab("/")
  tab.click("Edit Theo")
  tab.click("Delete step 1")
  tab.click("Save")
  expect tab.texts(in_lane("Theo", ".script"))
    == ["Adds a working card 2 days after being suspended."]
}

test "every customer can be removed, and brought back" {
  tab = open_tab("/")
  for name in ["Nell", "Maya", "Theo", "Omar", "Priya", "Viktor"] {
    tab.click("Edit {name}")
    tab.click("Remove")
  }

  expect tab.is_visible("There's nobody to try the rules on yet.")
  tab.click("Undo")
  expect names(tab) == ["Viktor"]
}
