// The flags under a timeline: who gets one, and what it says.
import test_tabs { BrowserTab, css, open_tab }
import ./page_helpers {
  choose, click_clause, diary, flag_titles, in_lane, open_diary, outcome, renewal, same_card,
  script_customer,
}

with test_tabs

fn untried_notes(tab: BrowserTab) -> List<Text> { tab.texts(in_lane("Sam", ".flag.minor p")) }

fn untried_on(day: Int) -> Text {
  "New card never tried. A card is added on day {day}, and no retry reaches it."
}

fn add_suggested_retry(tab: BrowserTab) {
  tab.click(css(".lane[aria-label='Sam'] .flag.minor .fix", text: "Add a retry"))
}

test "asking for longer warnings flags those who only got four days" {
  tab = open_tab("/")
  tab.type("Flag a cut-off unless warned", "4 days ahead")
  expect tab.texts(css(".scorecard dt + dd"))[1] == "1"
  tab.type("Flag a cut-off unless warned", "5 days ahead")
  expect tab.texts(css(".scorecard dt + dd"))[1] == "3"
}

test "a card change on day 59 doesn't put off a suspension on day 60, which is flagged" {
  tab = open_tab("/")
  tab.click("Follow C2")
  click_clause(tab, "C1")
  tab.type("Day", "60")
  tab.click("Edit Nell")
  tab.click("Add a step")
  tab.type("Step 1, days", "59")
  tab.click("Save")
  expect tab.texts(in_lane("Nell", ".flag p")) == [
    "Suspended without warning. Service stops on day 60, and no warning came first.",
    "Overdue forever. Your rules do nothing after day 60, and the invoice stays open.",
    "New card never tried. A card is added on day 59, and no retry reaches it.",
  ]
  tab.type("Stop at day", "59")
  expect outcome(tab, "Nell") == "Overdue"
  tab.type("Stop at day", "60")
  expect outcome(tab, "Nell") == "Suspended"
}

test "a card that's entered again after its last retry is flagged, and the fix clears the flag" {
  tab = open_tab("/")
  script_customer(tab, "Sam", "Card expired", [(same_card, 1, "being suspended")])
  open_diary(tab, "Sam")
  expect tab.texts(in_lane("Sam", ".flag p"))
    == ["New card never tried. A card is added on day 15, and no retry reaches it."]
  tab.click(in_lane("Sam", ".fix"))
  expect flag_titles(tab, "Sam") == [] and outcome(tab, "Sam") == "Written off on day 25"
  expect diary(tab)[7..9] == [
    "Day 15: The customer enters card 1 again, as card 2",
    "Day 15: Attempt 5 fails on card 2: an expired card",
  ]
}

test "a closed card that's entered again is neither retried nor flagged" {
  tab = open_tab("/")
  choose(tab, "Strict")
  script_customer(tab, "Sam", "Card closed", [(same_card, 3, renewal)])
  open_diary(tab, "Sam")
  expect diary(tab)[2..6] == [
    "Day 1: No retry, since card 1 was reported as closed",
    "Day 2: A warning of suspension is sent",
    "Day 3: The customer enters card 1 again, as card 2",
    "Day 3: No retry, since card 2 is the same as card 1, which was reported as closed",
  ]
  expect flag_titles(tab, "Sam") == []
}

test "the flag names a working card, and not a closed one that's entered again after it" {
  tab = open_tab("/")
  script_customer(tab, "Sam", "Card closed", [
    ("Adds a working card", 5, renewal),
    ("Goes back to the first card", 6, renewal),
    (same_card, 7, renewal),
  ])
  open_diary(tab, "Sam")
  expect untried_notes(tab) == [untried_on(5)]
  add_suggested_retry(tab)
  expect outcome(tab, "Sam") == "Paid on day 5"
}

test "a closed card that's entered again blocks the retry that was waiting, and adds no flag" {
  tab = open_tab("/")
  script_customer(tab, "Sam", "Card closed", [(same_card, 2, renewal)])
  open_diary(tab, "Sam")
  expect diary(tab)[3]
    == "Day 3: No retry, since card 2 is the same as card 1, which was reported as closed"
  expect flag_titles(tab, "Sam") == ["Suspended without warning."]
}

test "a closed card that's entered again doesn't keep a fix from a later card" {
  tab = open_tab("/")
  script_customer(tab, "Sam", "Card closed", [
    (same_card, 2, renewal),
    ("Adds a card with no funds", 15, renewal),
  ])
  open_diary(tab, "Sam")
  expect untried_notes(tab) == [untried_on(15)]
  add_suggested_retry(tab)
  expect diary(tab).filter(line => line.contains("Attempt")) == [
    "Day 15: Attempt 2 fails on card 3: no funds",
    "Day 18: Attempt 3 fails on card 3: no funds",
    "Day 21: Attempt 4 fails on card 3: no funds",
  ]
  expect untried_notes(tab) == []
}

test "a card that's retried under a later number isn't flagged" {
  (first_move, reason) =
    each((same_card, "an expired card"), ("Adds a card with no funds", "no funds"))
  tab = open_tab("/")
  script_customer(tab, "Sam", "Card expired", [(first_move, 1, renewal), (same_card, 2, renewal)])
  open_diary(tab, "Sam")
  expect diary(tab).filter(line => line.contains("Attempt")) == [
    "Day 3: Attempt 2 fails on card 3: {reason}",
    "Day 6: Attempt 3 fails on card 3: {reason}",
    "Day 9: Attempt 4 fails on card 3: {reason}",
  ]
  expect flag_titles(tab, "Sam") == []
}

test "only a card that's never tried is a minor flag, on its timeline and on the scorecard" {
  tab = open_tab("/")
  expect tab.texts(css(".flag.minor strong")) == ["New card never tried."]
  expect tab.texts(css(".scorecard .caution dt")) == ["New card never tried"]
  expect tab.texts(css(".scorecard .bad dt")) == ["Suspended without warning", "Overdue forever"]
}
