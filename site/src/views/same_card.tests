// The owner's cases for a customer who enters the same card again.
import test_tabs { BrowserTab, css, open_tab }
import ./page_helpers {
  choose, diary, download_work, flag_titles, in_lane, marks, open_diary, open_text, outcome,
  renewal, script_customer,
}

with test_tabs

const same_card = "Enters the same card again"

fn expect_expired_story(tab: BrowserTab) {
  expect tab.texts(in_lane("Sam", ".script"))
    == ["Enters the same card again 2 days after being asked for a card."]
  expect diary(tab) == [
    "Day 0: The renewal fails: an expired card",
    "Day 0: A new card is asked for",
    "Day 2: The customer enters card 1 again, as card 2",
    "Day 3: Attempt 2 fails on card 2: an expired card",
    "Day 6: Attempt 3 fails on card 2: an expired card",
    "Day 9: Attempt 4 fails on card 2: an expired card",
    "Day 10: A warning of suspension is sent",
    "Day 14: Service is suspended",
    "Day 25: The subscription is canceled, and the invoice written off",
  ]
  expect marks(tab, "Sam")[2] == "Day 2, Wednesday. The customer enters card 1 again, as card 2"
  expect tab.count(in_lane("Sam", ".mark .is-new_card")) == 1 and flag_titles(tab, "Sam") == []
}

test "an expired card that's entered again uses up the retries, and the step is kept" {
  tab = open_tab("/")
  script_customer(tab, "Sam", "Card expired", [(same_card, 2, "being asked for a card")])
  open_diary(tab, "Sam")
  expect_expired_story(tab)

  tab.reload()
  open_diary(tab, "Sam")
  expect_expired_story(tab)

  file = download_work(tab)
  choose(tab, "Start over")
  expect tab.count(css(".lane")) == 6
  open_text(tab, file)
  open_diary(tab, "Sam")
  expect_expired_story(tab)

  tab.click("Stress test")
  expect tab.texts(css(".scorecard dd"))[..2] == ["$36,904", "of $119,938 · 84 of 273 paid"]
}

test "it sets off a retry on the day of a card change, which brings the warning forward" {
  tab = open_tab("/")
  script_customer(tab, "Sam", "Card expired", [(same_card, 2, "being asked for a card")])
  open_diary(tab, "Sam")
  tab.click("Mark as in force")
  tab.click(css(".clause-group button", text: "Add a retry"))
  tab.type("When", "After a card change")
  tab.type("Days to wait", "0")
  expect diary(tab)[3..9] == [
    "Day 2: Attempt 2 fails on card 2: an expired card",
    "Day 3: Attempt 3 fails on card 2: an expired card",
    "Day 5: Attempt 4 fails on card 2: an expired card",
    "Day 6: Attempt 5 fails on card 2: an expired card",
    "Day 6: A warning of suspension is sent",
    "Day 14: Service is suspended",
  ]
  expect tab.texts(in_lane("Sam", ".grade")) == ["Changed"]
}

test "a card with no funds that's entered again on payday pays" {
  tab = open_tab("/")
  choose(tab, "Strict")
  script_customer(tab, "Sam", "No funds", [(same_card, 4, renewal)], payday: "Every Friday")
  open_diary(tab, "Sam")
  expect diary(tab)[6..] == [
    "Day 4: The customer enters card 1 again, as card 2",
    "Day 4: Attempt 5 collects the payment from card 2",
    "Day 5: The payment canceled this suspension",
    "Day 10: The payment canceled this write-off",
  ]
}

test "it fails if it's entered once the money has gone" {
  tab = open_tab("/")
  choose(tab, "Strict")
  script_customer(tab, "Sam", "No funds", [(same_card, 6, renewal)], payday: "Every Friday")
  open_diary(tab, "Sam")
  expect diary(tab)[7..] == [
    "Day 6: The customer enters card 1 again, as card 2",
    "Day 6: Attempt 5 fails on card 2: no funds",
    "Day 10: The subscription is canceled, and the invoice written off",
  ]
}

test "a block that's lifted under one number is lifted under the first too" {
  tab = open_tab("/")
  script_customer(tab, "Sam", "Bank block", [
    (same_card, 2, renewal),
    ("Sorts it out with the bank", 4, renewal),
    ("Goes back to the first card", 5, renewal),
  ])
  open_diary(tab, "Sam")
  expect diary(tab)[2..7] == [
    "Day 2: The customer enters card 1 again, as card 2",
    "Day 3: Attempt 2 fails on card 2: a bank block",
    "Day 4: The customer sorts it out with the bank",
    "Day 5: The customer changes to card 1",
    "Day 6: Attempt 3 collects the payment from card 1",
  ]
}

test "a card that's entered again after its last retry is flagged, and the fix clears the flag" {
  tab = open_tab("/")
  script_customer(tab, "Sam", "Card expired", [(same_card, 1, "being suspended")])
  open_diary(tab, "Sam")
  expect tab.texts(in_lane("Sam", ".flag p"))
    == ["New card never tried. A card is added on day 15, and no retry reaches it."]
  tab.click(in_lane("Sam", ".fix"))
  expect flag_titles(tab, "Sam") == [] and outcome(tab, "Sam") == "Written off on day 25"
  expect diary(tab)[7..9] == [
    "Day 15: The customer enters card 1 again, as card 2",
    "Day 15: Attempt 5 fails on card 2: an expired card",
  ]
}

test "a working card that's entered twice more on one day still works" {
  tab = open_tab("/")
  script_customer(tab, "Sam", "Card expired", [
    ("Adds a working card", 1, renewal),
    (same_card, 2, renewal),
    (same_card, 2, renewal),
  ])
  open_diary(tab, "Sam")
  expect diary(tab)[2..6] == [
    "Day 1: The customer changes to card 2",
    "Day 2: The customer enters card 2 again, as card 3",
    "Day 2: The customer enters card 3 again, as card 4",
    "Day 3: Attempt 2 collects the payment from card 4",
  ]
}

test "a closed card that's entered again is neither retried nor flagged" {
  tab = open_tab("/")
  choose(tab, "Strict")
  script_customer(tab, "Sam", "Card closed", [(same_card, 3, renewal)])
  open_diary(tab, "Sam")
  expect diary(tab)[2..6] == [
    "Day 1: No retry, since card 1 was reported as closed",
    "Day 2: A warning of suspension is sent",
    "Day 3: The customer enters card 1 again, as card 2",
    "Day 3: No retry, since card 2 is the same as card 1, which was reported as closed",
  ]
  expect flag_titles(tab, "Sam") == []
}

fn untried_notes(tab: BrowserTab) -> List<Text> { tab.texts(in_lane("Sam", ".flag.minor p")) }

fn untried_on(day: Int) -> Text {
  "New card never tried. A card is added on day {day}, and no retry reaches it."
}

fn add_suggested_retry(tab: BrowserTab) {
  tab.click(css(".lane[aria-label='Sam'] .flag.minor .fix", text: "Add a retry"))
}

test "the flag names a working card, and not a closed one that's entered again after it" {
  tab = open_tab("/")
  script_customer(tab, "Sam", "Card closed", [
    ("Adds a working card", 5, renewal),
    ("Goes back to the first card", 6, renewal),
    (same_card, 7, renewal),
  ])
  open_diary(tab, "Sam")
  expect untried_notes(tab) == [untried_on(5)]
  add_suggested_retry(tab)
  expect outcome(tab, "Sam") == "Paid on day 5"
}

test "a closed card that's entered again blocks the retry that was waiting, and adds no flag" {
  tab = open_tab("/")
  script_customer(tab, "Sam", "Card closed", [(same_card, 2, renewal)])
  open_diary(tab, "Sam")
  expect diary(tab)[3]
    == "Day 3: No retry, since card 2 is the same as card 1, which was reported as closed"
  expect flag_titles(tab, "Sam") == ["Suspended without warning."]
}

test "a closed card that's entered again doesn't keep a fix from a later card" {
  tab = open_tab("/")
  script_customer(tab, "Sam", "Card closed", [
    (same_card, 2, renewal),
    ("Adds a card with no funds", 15, renewal),
  ])
  open_diary(tab, "Sam")
  expect untried_notes(tab) == [untried_on(15)]
  add_suggested_retry(tab)
  expect diary(tab).filter(line => line.contains("Attempt")) == [
    "Day 15: Attempt 2 fails on card 3: no funds",
    "Day 18: Attempt 3 fails on card 3: no funds",
    "Day 21: Attempt 4 fails on card 3: no funds",
  ]
  expect untried_notes(tab) == []
}

test "a card that's retried under a later number isn't flagged" {
  (first_move, reason) =
    each((same_card, "an expired card"), ("Adds a card with no funds", "no funds"))
  tab = open_tab("/")
  script_customer(tab, "Sam", "Card expired", [(first_move, 1, renewal), (same_card, 2, renewal)])
  open_diary(tab, "Sam")
  expect diary(tab).filter(line => line.contains("Attempt")) == [
    "Day 3: Attempt 2 fails on card 3: {reason}",
    "Day 6: Attempt 3 fails on card 3: {reason}",
    "Day 9: Attempt 4 fails on card 3: {reason}",
  ]
  expect flag_titles(tab, "Sam") == []
}
