import test_tabs { css, open_tab }
import ./page_helpers { marks, open_text, outcome }

with test_tabs

test "a download brings back its rules and customers after starting over" {
  tab = open_tab("/")
  tab.click("Follow R1")
  tab.click("Edit Nell")
  tab.click("Remove")
  tab.click("Export")
  tab.click("Download rules and customers")
  tab.click("Examples")
  tab.click("Start over")
  expect tab.count(css(".lane")) == 6 and outcome(tab, "Omar") == "Paid on day 6"
  open_text(tab, tab.downloads()[0].body)
  expect tab.count(css(".lane")) == 5 and outcome(tab, "Omar") == "Written off on day 25"
}

test "a file brings its own length of warning, and opening it can be undone" {
  tab = open_tab("/")
  open_text(tab, `{"clauses":[],"customers":[],"warning_days":9}`)
  expect tab.value("Flag a cut-off unless warned") == "9" and tab.count(css(".lane")) == 0
  tab.click("Undo")
  expect tab.value("Flag a cut-off unless warned") == "3" and tab.count(css(".lane")) == 6
}

test "a file that isn't valid changes nothing, and says so" {
  backward = `{"action":"retry","trigger":"failure","days":1,"attempts":{"from":5,"to":2}}`
  text = each("", "hello", `{}`, `{"customers":[],"clauses":[` + backward + `]}`)
  tab = open_tab("/")
  open_text(tab, text)
  expect tab.has_text(css(".toast"), "That isn't a file of retry rules")
  expect tab.count(css(".clause")) == 6 and tab.is_disabled("Undo")
}

test "the text that's copied has the clauses that are switched on" {
  tab = open_tab("/")
  tab.click("Follow N1")
  tab.click("Export")
  tab.click("Copy the rules as text")
  expect tab.copied() == """
    When a renewal fails:
    R1. Retry the card 3 days after a failed attempt (Attempts 1 to 3).
    N2. Ask for a new card on the day of a failed attempt (Card expired or Card closed; Attempt 1).
    N3. Warn of suspension 1 day after a failed attempt (Attempt 4).
    C1. Suspend service on day 14 (Starter or Team).
    C2. Cancel and write off on day 25 (Starter or Team).

    """
}

// It's written out, so that it stays as an earlier version of the page would have saved it.
const earlier_work = `{"warning_days":3,"clauses":[`
  + `{"action":"retry","trigger":"new_card","days":0},`
  + `{"action":"remind","trigger":"calendar","days":11,"reasons":["no_funds"]},`
  + `{"action":"suspend","trigger":"calendar","days":14,"reasons":["declined"]}],`
  + `"customers":[{"name":"Sam","plan":"starter","reason":"declined",`
  + `"steps":[{"move":"empty_card","days":10,"after":"renewal"}]}]}`

test "saved and exported work goes by the renewal's reason, and its copied text says where" {
  tab = open_tab("/")
  if each(true, false) {
    open_text(tab, earlier_work)
  } else {
    tab.store(:local, "workspace", earlier_work)
    tab.reload()
  }

  expect marks(tab, "Sam")[3..]
    == ["Day 11, Friday. A reminder is sent (N1)", "Day 14, Monday. Service is suspended (C1)"]
  tab.click("Export")
  tab.click("Copy the rules as text")
  expect tab.copied() == """
    When a renewal fails:
    R1. Retry the card on the day of a card change.
    N1. Send a reminder on day 11 (No funds).
    C1. Suspend service on day 14 (Renewal failed: Bank block).

    """
}
