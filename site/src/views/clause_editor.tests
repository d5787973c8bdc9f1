import test_tabs { css, open_tab }
import ./page_helpers { click_clause, flag_titles, in_lane, open_conditions, outcome, sentences }

with test_tabs

test "holding a retry until Friday collects from the customer who's paid then" {
  tab = open_tab("/")
  click_clause(tab, "R1")
  tab.type("Then hold until", "Friday")
  expect sentences(tab)[0]
    == "Retry the card on the first Friday at least 3 days after a failed attempt"
  expect outcome(tab, "Maya") == "Paid on day 4"
  tab.type("Then hold until", "Any day")
  expect outcome(tab, "Maya") == "Written off on day 25"
}

test "ticking a plan brings its customers under the clause" {
  tab = open_tab("/")
  click_clause(tab, "C2")
  tab.click("Enterprise")
  expect outcome(tab, "Viktor") == "Written off on day 25"
  tab.click("Card closed")
  expect open_conditions(tab) == ["Renewal failed: No funds or Bank block or Card expired"]
  expect outcome(tab, "Nell") == "Never settled"
}

test "a new notice can be made into a warning" {
  tab = open_tab("/")
  tab.click("Add a notice")
  tab.type("Action", "Warn of suspension")
  tab.type("Day", "12")
  expect tab.texts(in_lane("Nell", ".flag p"))
    == ["Suspended without warning. Service stops on day 14, only 2 days after the warning."]
  tab.type("Day", "11")
  tab.click("Done")
  expect flag_titles(tab, "Nell") == [] and tab.count(css(".editor")) == 0
  expect sentences(tab)[4] == "Warn of suspension on day 11"
}

test "the form and the list say whose reasons they are, as the action and the timing change" {
  tab = open_tab("/")
  click_clause(tab, "N1")
  tab.type("When", "On a set day overdue")
  expect tab.texts(css(".editor legend")) == ["Latest failure", "Plan"]
  tab.type("Action", "Warn of suspension")
  tab.type("Then hold until", "Friday")
  expect tab.texts(css(".editor legend")) == ["Why the renewal failed", "Plan"]
  expect open_conditions(tab) == ["Renewal failed: No funds or Bank block", "Attempt 1"]
  tab.type("When", "After a failed attempt")
  expect tab.texts(css(".editor legend")) == ["Latest failure", "Plan"]
  expect open_conditions(tab) == ["No funds or Bank block", "Attempt 1"]
}

test "a number that's typed a key at a time is one step to undo" {
  tab = open_tab("/")
  click_clause(tab, "C2")
  tab.type("Day", "40")
  click_clause(tab, "C1")
  tab.type("Day", "18")
  tab.click("Undo")
  expect sentences(tab)[4..] == ["Suspend service on day 14", "Cancel and write off on day 40"]
  tab.click("Undo")
  expect sentences(tab)[5] == "Cancel and write off on day 25" and tab.is_disabled("Undo")
}

test "a day that's blank or out of range is refused, and keeps the form open" {
  text = each("", "-3", "61")
  tab = open_tab("/")
  click_clause(tab, "C1")
  tab.type("Day", text)
  tab.click("Done")
  expect tab.count(css(".editor")) == 1
  expect sentences(tab)[4] == "Suspend service on day 14"
}

test "a refused day leaves nothing to undo or redo" {
  tab = open_tab("/")
  click_clause(tab, "C1")
  tab.type("Day", "90")
  expect sentences(tab)[4] == "Suspend service on day 14"
  expect tab.is_disabled("Undo") and tab.is_disabled("Redo")
}

test "Undo after a refused day takes back the change before it" {
  tab = open_tab("/")
  click_clause(tab, "C2")
  tab.type("Day", "40")
  click_clause(tab, "C1")
  tab.type("Day", "90")
  tab.click("Undo")
  expect sentences(tab)[4..] == ["Suspend service on day 14", "Cancel and write off on day 25"]
  expect tab.is_disabled("Undo")
}

test "a clause can be switched off, duplicated and deleted" {
  tab = open_tab("/")
  tab.click("Follow R1")
  expect outcome(tab, "Omar") == "Written off on day 25"
  tab.click("Follow R1")
  click_clause(tab, "R1")
  tab.click("Duplicate")
  tab.type("When", "After a card change")
  expect sentences(tab)[..2]
    == ["Retry the card 3 days after a failed attempt", "Retry the card 3 days after a card change"]
  click_clause(tab, "R1")
  tab.click("Delete")
  expect sentences(tab)[0] == "Retry the card 3 days after a card change"
  expect outcome(tab, "Omar") == "Paid on day 7" and tab.count(css(".editor")) == 0
}

test "undoing a new clause closes its form" {
  tab = open_tab("/")
  tab.click("Add a cut-off")
  tab.click("Undo")
  expect tab.count(css(".clause")) == 6 and tab.count(css(".editor")) == 0
}

test "changes to two fields of a clause are two steps to undo" {
  tab = open_tab("/")
  click_clause(tab, "R1")
  tab.type("Days to wait", "5")
  tab.type("Attempts so far, to", "6")
  tab.click("Undo")
  expect sentences(tab)[0] == "Retry the card 5 days after a failed attempt"
  expect tab.texts(css(".conditions > span"))[0] == "Attempts 1 to 3"
}

test "a slider that's dragged with the pointer is one step to undo" {
  tab = open_tab("/")
  tab.resize(1440, 900)
  click_clause(tab, "R1")
  box = tab.bounding_box("Days overdue, to")
  tab.point_at("Days overdue, to", box.width - 8.0, box.height / 2.0)
  tab.pointer_down()
  tab.point_at("Days overdue, to", box.width / 2.0, box.height / 2.0)
  tab.point_at("Days overdue, to", 8.0, box.height / 2.0)
  tab.pointer_up()
  expect open_conditions(tab) == ["Attempts 1 to 3", "0 days overdue"]
  tab.click("Undo")
  expect tab.is_disabled("Undo")
    and tab.count(css(".clause:first-child .conditions > span", text: "0 days overdue")) == 0
}
