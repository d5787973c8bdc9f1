// What a customer's paydays and steps do to their story, as Day by day tells it.
import test_tabs { BrowserTab, css, open_tab }
import ./page_helpers {
  choose, diary, download_work, flag_titles, in_lane, marks, open_diary, open_text, outcome,
  renewal, same_card, script_customer,
}

with test_tabs

fn expect_expired_story(tab: BrowserTab) {
  expect tab.texts(in_lane("Sam", ".script"))
    == ["Enters the same card again 2 days after being asked for a card."]
  expect diary(tab) == [
    "Day 0: The renewal fails: an expired card",
    "Day 0: A new card is asked for",
    "Day 2: The customer enters card 1 again, as card 2",
    "Day 3: Attempt 2 fails on card 2: an expired card",
    "Day 6: Attempt 3 fails on card 2: an expired card",
    "Day 9: Attempt 4 fails on card 2: an expired card",
    "Day 10: A warning of suspension is sent",
    "Day 14: Service is suspended",
    "Day 25: The subscription is canceled, and the invoice written off",
  ]
  expect marks(tab, "Sam")[2] == "Day 2, Wednesday. The customer enters card 1 again, as card 2"
  expect tab.count(in_lane("Sam", ".mark .is-new_card")) == 1 and flag_titles(tab, "Sam") == []
}

test "an expired card that's entered again uses up the retries, and the step is kept" {
  tab = open_tab("/")
  script_customer(tab, "Sam", "Card expired", [(same_card, 2, "being asked for a card")])
  open_diary(tab, "Sam")
  expect_expired_story(tab)

  tab.reload()
  open_diary(tab, "Sam")
  expect_expired_story(tab)

  file = download_work(tab)
  choose(tab, "Start over")
  expect tab.count(css(".lane")) == 6
  open_text(tab, file)
  open_diary(tab, "Sam")
  expect_expired_story(tab)

  tab.click("Stress test")
  expect tab.texts(css(".scorecard dd"))[..2] == ["$36,904", "of $119,938 · 84 of 273 paid"]
}

test "a card that's entered again sets off a retry for a card change, and an earlier warning" {
  tab = open_tab("/")
  script_customer(tab, "Sam", "Card expired", [(same_card, 2, "being asked for a card")])
  open_diary(tab, "Sam")
  tab.click("Mark as in force")
  tab.click(css(".clause-group button", text: "Add a retry"))
  tab.type("When", "After a card change")
  tab.type("Days to wait", "0")
  expect diary(tab)[3..9] == [
    "Day 2: Attempt 2 fails on card 2: an expired card",
    "Day 3: Attempt 3 fails on card 2: an expired card",
    "Day 5: Attempt 4 fails on card 2: an expired card",
    "Day 6: Attempt 5 fails on card 2: an expired card",
    "Day 6: A warning of suspension is sent",
    "Day 14: Service is suspended",
  ]
  expect tab.texts(in_lane("Sam", ".grade")) == ["Changed"]
}

test "a card with no funds that's entered again on payday pays" {
  tab = open_tab("/")
  choose(tab, "Strict")
  script_customer(tab, "Sam", "No funds", [(same_card, 4, renewal)], payday: "Every Friday")
  open_diary(tab, "Sam")
  expect diary(tab)[6..] == [
    "Day 4: The customer enters card 1 again, as card 2",
    "Day 4: Attempt 5 collects the payment from card 2",
    "Day 5: The payment canceled this suspension",
    "Day 10: The payment canceled this write-off",
  ]
}

test "a card with no funds that's entered again once the money has gone fails" {
  tab = open_tab("/")
  choose(tab, "Strict")
  script_customer(tab, "Sam", "No funds", [(same_card, 6, renewal)], payday: "Every Friday")
  open_diary(tab, "Sam")
  expect diary(tab)[7..] == [
    "Day 6: The customer enters card 1 again, as card 2",
    "Day 6: Attempt 5 fails on card 2: no funds",
    "Day 10: The subscription is canceled, and the invoice written off",
  ]
}

test "a block that's lifted under one number is lifted under the first too" {
  tab = open_tab("/")
  script_customer(tab, "Sam", "Bank block", [
    (same_card, 2, renewal),
    ("Sorts it out with the bank", 4, renewal),
    ("Goes back to the first card", 5, renewal),
  ])
  open_diary(tab, "Sam")
  expect diary(tab)[2..7] == [
    "Day 2: The customer enters card 1 again, as card 2",
    "Day 3: Attempt 2 fails on card 2: a bank block",
    "Day 4: The customer sorts it out with the bank",
    "Day 5: The customer changes to card 1",
    "Day 6: Attempt 3 collects the payment from card 1",
  ]
}

test "a working card that's entered twice more on one day still works" {
  tab = open_tab("/")
  script_customer(tab, "Sam", "Card expired", [
    ("Adds a working card", 1, renewal),
    (same_card, 2, renewal),
    (same_card, 2, renewal),
  ])
  open_diary(tab, "Sam")
  expect diary(tab)[2..6] == [
    "Day 1: The customer changes to card 2",
    "Day 2: The customer enters card 2 again, as card 3",
    "Day 2: The customer enters card 3 again, as card 4",
    "Day 3: Attempt 2 collects the payment from card 4",
  ]
}

test "wages that come on the day of the renewal don't count, whatever it failed for" {
  tab = open_tab("/")
  choose(tab, "Strict")
  steps = [("Adds a card with no funds", 1, renewal)]
  script_customer(tab, "Sam", "Card expired", steps, due_on: "Friday", payday: "Every Friday")
  expect tab.has_text(in_lane("Sam", ".script"), "Gets paid on Fridays, and it lasts 2 days.")
  open_diary(tab, "Sam")
  expect diary(tab).filter(line => line.contains("Attempt")) == [
    "Day 1: Attempt 2 fails on card 2: no funds",
    "Day 2: Attempt 3 fails on card 2: no funds",
    "Day 3: Attempt 4 fails on card 2: no funds",
  ]
  expect outcome(tab, "Sam") == "Written off on day 10"
}

test "a transfer that's due after a write-off is dropped" {
  tab = open_tab("/")
  script_customer(tab, "Sam", "Bank block", [("Pays by bank transfer", 30, renewal)])
  open_diary(tab, "Sam")
  expect diary(tab).last() == "Day 25: The subscription is canceled, and the invoice written off"
  expect not diary(tab).any(line => line.contains("transfer"))
}

test "a transfer that's due after a card payment is dropped" {
  tab = open_tab("/")
  script_customer(tab, "Sam", "Bank block", [
    ("Sorts it out with the bank", 1, renewal),
    ("Pays by bank transfer", 4, renewal),
  ])
  open_diary(tab, "Sam")
  expect diary(tab).has("Day 3: Attempt 2 collects the payment from card 1")
  expect not diary(tab).any(line => line.contains("transfer"))
}

test "sorting it out with the bank gives funds to the card that's on file" {
  tab = open_tab("/")
  script_customer(tab, "Sam", "Bank block", [
    ("Adds a card with no funds", 1, renewal),
    ("Sorts it out with the bank", 2, renewal),
  ])
  open_diary(tab, "Sam")
  expect diary(tab).filter(line => line.contains("bank") or line.contains("Attempt")) == [
    "Day 0: The renewal fails: a bank block",
    "Day 2: The customer sorts it out with the bank",
    "Day 3: Attempt 2 collects the payment from card 2",
  ]
}

test "sorting it out with the bank does nothing for an expired card, and has no line" {
  tab = open_tab("/")
  script_customer(tab, "Sam", "Card expired", [("Sorts it out with the bank", 2, renewal)])
  open_diary(tab, "Sam")
  expect not diary(tab).any(line => line.contains("bank"))
  expect diary(tab).last() == "Day 25: The subscription is canceled, and the invoice written off"
}
