import test_tabs { BrowserTab, css, in_row, open_tab }
import ./page_helpers {
  add_friday_retry, choose, click_clause, edit_clause, flag_titles, in_lane, open_marked,
}

with test_tabs

fn open_stress_test() -> BrowserTab {
  tab = open_tab("/")
  tab.click("Stress test")
  tab
}

fn column(tab: BrowserTab, number: Int) -> List<Text> {
  tab.texts(css("tbody tr > :nth-child({number})"))
}

// The plan and the weekday of the customer who's in the dialog.
fn opened(tab: BrowserTab) -> List<Text> { [tab.value("Plan"), tab.value("Renewal falls on")] }

test "the first draft's counts are those worked out by hand" {
  tab = open_stress_test()

  // Weekly wages are caught from five weekdays of the seven, and fortnightly ones only on day 3
  // or 6.
  expect column(tab, 5) == ["15", "6", "21", "21", "21", "0", "0", "0", "0", "0", "0", "0", "0"]

  // An Enterprise invoice that isn't paid stays open, and a closed card is never warned.
  expect column(tab, 6) == ["2", "5", "0", "0", "0", "21", "21", "21", "21", "7", "7", "7", "21"]
  expect tab.texts(css(".scorecard dt + dd")) == ["$36,904", "42", "63", "56"]
}

test "the squares follow an edit" {
  tab = open_stress_test()
  expect tab.count(css("tbody .is-unwarned")) == 42
  click_clause(tab, "N3")
  tab.type("Attempts so far, from", "1")
  expect tab.count(css("tbody .is-unwarned")) == 0
}

test "a square opens its own story, which can be added to the timelines" {
  tab = open_stress_test()
  tab.click(in_row("Paid on Fridays", "Enterprise, Friday: Overdue forever"))
  expect tab.texts(css(".preview .badge")) == ["Overdue forever"]
  tab.click("Add to the timelines")
  expect tab.texts(in_lane("Paid on Fridays", ".case")) == ["Enterprise · No funds on a Friday"]
  expect flag_titles(tab, "Paid on Fridays") == ["Overdue forever."]
  expect tab.is_focused(css("#lane-6"))
}

test "a script's name opens its worst case" {
  tab = open_stress_test()
  tab.click("Silent, bank block")
  expect tab.texts(css(".preview h3")) == ["Under your rules: Never settled"]
}

test "a row keeps its own squares and its worst case when the table is sorted" {
  tab = open_stress_test()
  tab.click(css("th button", text: "Flagged"))
  expect column(tab, 6) == ["0", "0", "0", "2", "5", "7", "7", "7", "21", "21", "21", "21", "21"]
  expect tab.texts(css(".script-name"))[0] == "Calls the bank"
  expect tab.count(css("tbody tr:first-child .square")) == 21
  expect tab.count(css("tbody tr:first-child .square.is-paid")) == 21
  tab.click("Paid on Fridays")
  expect opened(tab) == ["enterprise", "monday"]
  expect tab.texts(css(".preview h3")) == ["Under your rules: Never settled"]
}

test "one retry on the first Friday collects from all who are paid fortnightly, as from the weekly" {
  tab = open_stress_test()
  choose(tab, "No rules")
  add_friday_retry(tab, 1)
  expect tab.texts(css(".scorecard dd"))[..2] == ["$18,452", "of $119,938 · 42 of 273 paid"]
  expect tab.texts(css(".script-name"))[..2] == ["Paid on Fridays", "Paid fortnightly"]
  expect column(tab, 5)[..2] == ["21", "21"]
}

test "daily retries that never end are played out for everyone" {
  tab = open_stress_test()
  tab.click("Follow C2")
  click_clause(tab, "R1")
  tab.type("Days to wait", "1")
  tab.type("Attempts so far, to", "20")

  // Both kinds of wages, the bank call, the transfer and the card that's asked for are collected,
  // as is the card that follows a suspension on the two plans that have one.
  expect tab.texts(css(".scorecard dt + dd"))[2] == "{273 - 5 * 21 - 14}"
}

test "the squares and their previews go by the length of warning that's asked for" {
  tab = open_stress_test()
  tab.type("Flag a cut-off unless warned", "5 days ahead")
  tab.click(in_row("Silent, no funds", "Team, Monday: Suspended without warning"))
  expect tab.texts(css(".preview .badge")) == ["Suspended without warning"]
}

// The first draft is in force, and the draft's retry waits a day longer.
fn open_grades() -> BrowserTab {
  tab = open_stress_test()
  expect not tab.is_visible("Grades")
  tab.click("Mark as in force")
  edit_clause(tab, "R1", "Days to wait", "4")
  tab.click("Grades")
  tab
}

test "the squares show grades in place of verdicts, while there's something to compare with" {
  tab = open_grades()
  expect Grade.all.map(grade => tab.count(css("tbody .is-{grade.name}"))) == [16, 90, 14, 153, 0]
  expect tab.texts(css(".verdicts li")) == ["Better", "Worse", "Mixed", "Changed", "Same"]
  expect tab.count(css(".is-unwarned")) == 0
  tab.click(each("Verdicts", "Stop comparing"))
  expect tab.count(css("tbody .shape")) == 0
  expect tab.texts(css(".scorecard dt + dd"))[1] == "{tab.count(css("tbody .is-unwarned"))}"
}

test "a square opens both stories, and names the gains and losses" {
  tab = open_grades()
  loss = "Loss: Now suspended without warning"
  gain = "Gain: No longer left with a new card that's never tried"
  tab.click(in_row("Hops between cards", "Starter, Monday: Mixed. {loss}. {gain}."))
  expect tab.texts(css(".preview .grade-note > *")) == ["Mixed", loss, gain]
  expect tab.texts(css(".preview :is(h3, .badge)")) == [
    "Draft: Written off on day 25",
    "Suspended without warning",
    "In force: Written off on day 25",
    "New card never tried",
  ]
  expect tab.count(css(".preview .track")) == 2
  expect tab.count(css(".preview > .track .lit")) == 3 and tab.count(css(".as-in-force .lit")) == 0
}

test "while grades show, a script's name opens someone who's Worse, if anyone is" {
  tab = open_grades()
  choose(tab, "Strict")
  tab.click("Paid on Fridays")
  expect tab.texts(css(".preview .grade-note > *")) == ["Worse", "Loss: Stops paying"]
}

test "while grades show, a name opens the first who's Worse, or with no loss the first who's Better" {
  tab = open_marked()
  choose(tab, "Strict")
  tab.click("Stress test")
  tab.click("Grades")
  tab.click("Paid on Fridays")
  expect opened(tab) == ["starter", "saturday"] and tab.texts(css(".preview .grade")) == ["Worse"]
  expect tab.texts(css(".preview h3"))
    == ["Draft: Written off on day 10", "In force: Paid on day 6"]
  tab.click("Cancel")
  tab.click("Silent, bank block")
  expect opened(tab) == ["enterprise", "monday"]
  expect tab.texts(css(".preview .grade-note > *")) == ["Better", "Gain: No longer overdue forever"]
}
