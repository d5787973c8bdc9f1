import test_tabs { BrowserTab, css, open_tab, wait }
import ./page_helpers {
  add_sample, choose, download_work, marks, names, open_marked, open_text, outcome,
}

with test_tabs

test "a download brings back its rules and customers after starting over" {
  tab = open_tab("/")
  tab.click("Follow R1")
  tab.click("Edit Nell")
  tab.click("Remove")
  file = download_work(tab)
  choose(tab, "Start over")
  expect tab.count(css(".lane")) == 6 and outcome(tab, "Omar") == "Paid on day 6"
  open_text(tab, file)
  expect tab.count(css(".lane")) == 5 and outcome(tab, "Omar") == "Written off on day 25"
}

test "a file brings its own length of warning, and opening it can be undone" {
  tab = open_tab("/")
  open_text(tab, `{"clauses":[],"customers":[],"warning_days":9}`)
  expect tab.value("Flag a cut-off unless warned") == "9" and tab.count(css(".lane")) == 0
  tab.click("Undo")
  expect tab.value("Flag a cut-off unless warned") == "3" and tab.count(css(".lane")) == 6
}

test "a file that isn't valid changes nothing, and says so" {
  backward = `{"action":"retry","trigger":"failure","days":1,"attempts":{"from":5,"to":2}}`
  text = each("", "hello", `{}`, `{"customers":[],"clauses":[` + backward + `]}`)
  tab = open_tab("/")
  open_text(tab, text)
  expect tab.has_text(css(".toast"), "That isn't a file of retry rules")
  expect tab.count(css(".clause")) == 6 and tab.is_disabled("Undo")
}

// Changes the first `old_text` that comes after `landmark`.
fn changed_after(text: Str, landmark: Str, old_text: Str, new_text: Str) -> Text {
  (head, some(tail)) = text.cut_text(landmark) else panic("the file has {landmark}")
  (between, some(rest)) = tail.cut_text(old_text) else panic("the file has {old_text}")
  "{head}{landmark}{between}{new_text}{rest}"
}

fn expect_refused(tab: BrowserTab, text: Str, name: Str) {
  open_text(tab, text)
  expect tab.has_text(css(".toast"), "That isn't a file of retry rules, so nothing has changed.")
  expect tab.has_text(css(".toast"), "{name}\"")
  expect tab.stored(:local, "workspace") is none and tab.is_disabled("Undo")
}

fn c1_limits(tab: BrowserTab) -> List<Text> {
  tab.texts(css(".clause:has([aria-label='Follow C1']) .conditions > span"))
}

test "a file with a misspelled name is refused, and the message gives the name" {
  (landmark, name, misspelled) = each(
    (`"suspend"`, "plans", "plan"),
    (`"retry"`, "to", "too"),
    (`"Omar"`, "steps", "step"),
    (`"Theo"`, "warning_days", "warning_day"),
    (`"clauses"`, "action", "verb"),
  )
  tab = open_tab("/")
  text = changed_after(download_work(tab), landmark, "\"{name}\"", "\"{misspelled}\"")
  expect_refused(tab, text, misspelled)
  expect c1_limits(tab) == ["Starter or Team"]
}

test "a name that belongs elsewhere is refused in every kind of place, even if it's null" {
  clause =
    `{"action":"warn","trigger":"failure","days":1,"attempts":{"from":1},"overdue":{"from":0}}`
  step = `{"move":"transfer","days":1,"after":"renewal"}`
  customer = `{"name":"Sam","plan":"team","reason":"closed","steps":[` + step + `]}`
  text = `{"clauses":[` + clause + `],"in_force":[` + clause + `],"customers":[` + customer + `]}`
  tab = open_tab("/")
  for i in 0..text.size {
    if text[i] != '\{' { continue }
    name = if i == 0 { "weekday" } else { "in_force" }
    expect_refused(tab, "{text[..=i]}\"{name}\":null,{text[i + 1..]}", name)
    wait(10s)
  }

  open_text(tab, text)
  expect names(tab) == ["Sam"]
}

test "a name that's left out of a file takes its default" {
  tab = open_tab("/")
  text = json.normalize(download_work(tab))
  open_text(tab, changed_after(text, `"suspend"`, `"plans":["starter","team"],`, ""))
  expect tab.has_text(css(".toast"), "Opened") and c1_limits(tab) == []
}

test "a file still opens after another tool has written it in its own way" {
  sam = `{"name":"Sam","plan":"team","reason":"closed","steps":null}`
  tab = open_tab("/")
  open_text(tab, "\u{feff}" + `{"warning_days":9.0,"clauses":[],"customers":[` + sam + `]}`)
  expect tab.value("Flag a cut-off unless warned") == "9" and names(tab) == ["Sam"]
}

test "work that's saved in the browser is read, though it has a name that the page doesn't know" {
  tab = open_tab("/")
  tab.store(:local, "workspace", `{"clauses":[],"customers":[],"warning_days":9,"color":"red"}`)
  tab.reload()
  expect tab.value("Flag a cut-off unless warned") == "9"
}

test "the text that's copied has the clauses that are switched on" {
  tab = open_tab("/")
  tab.click("Follow N1")
  tab.click("Export")
  tab.click("Copy the rules as text")
  expect tab.copied() == """
    When a renewal fails:
    R1. Retry the card 3 days after a failed attempt (Attempts 1 to 3).
    N2. Ask for a new card on the day of a failed attempt (Card expired or Card closed; Attempt 1).
    N3. Warn of suspension 1 day after a failed attempt (Attempt 4).
    C1. Suspend service on day 14 (Starter or Team).
    C2. Cancel and write off on day 25 (Starter or Team).

    """
}

// It's written out, so that it stays as an earlier version of the page would have saved it.
const earlier_work = `{"warning_days":3,"clauses":[`
  + `{"action":"retry","trigger":"new_card","days":0},`
  + `{"action":"remind","trigger":"calendar","days":11,"reasons":["no_funds"]},`
  + `{"action":"suspend","trigger":"calendar","days":14,"reasons":["declined"]}],`
  + `"customers":[{"name":"Sam","plan":"starter","reason":"declined",`
  + `"steps":[{"move":"empty_card","days":10,"after":"renewal"}]}]}`

test "saved and exported work goes by the renewal's reason, and its copied text says where" {
  tab = open_tab("/")
  if each(true, false) {
    open_text(tab, earlier_work)
  } else {
    tab.store(:local, "workspace", earlier_work)
    tab.reload()
  }

  expect marks(tab, "Sam")[3..]
    == ["Day 11, Friday. A reminder is sent (N1)", "Day 14, Monday. Service is suspended (C1)"]
  tab.click("Export")
  tab.click("Copy the rules as text")
  expect tab.copied() == """
    When a renewal fails:
    R1. Retry the card on the day of a card change.
    N1. Send a reminder on day 11 (No funds).
    C1. Suspend service on day 14 (Renewal failed: Bank block).

    """
}

test "the comparison can only be copied while there is one" {
  tab = open_tab("/")
  tab.click("Export")
  expect tab.is_visible("Copy the rules as text")
    and not tab.is_visible("Copy the comparison as text")
}

test "the comparison that's copied has the clauses, the totals and the nine who stop paying" {
  tab = open_marked()
  choose(tab, "Strict")
  tab.click("Export")
  tab.click("Copy the comparison as text")

  // Strict's retries come 1, 2 and 3 days on, and miss the wages that a retry on day 6 or 9 found.
  expect tab.copied() == """
    The draft, compared with the rules in force. Warnings have to come 3 days ahead.

    Clauses added:
    R1. Retry the card 1 day after a failed attempt (Attempts 1 to 3).
    R2. Retry the card on the day of a card change.
    N1. Ask for a new card on day 0.
    N2. Warn of suspension on day 2.
    C1. Suspend service on day 5.
    C2. Cancel and write off on day 10.

    Clauses removed:
    R1. Retry the card 3 days after a failed attempt (Attempts 1 to 3).
    N1. Send a reminder 1 day after a failed attempt (No funds or Bank block; Attempt 1).
    N2. Ask for a new card on the day of a failed attempt (Card expired or Card closed; Attempt 1).
    N3. Warn of suspension 1 day after a failed attempt (Attempt 4).
    C1. Suspend service on day 14 (Starter or Team).
    C2. Cancel and write off on day 25 (Starter or Team).

    Timelines, 6 customers:
    Recovered: $1,398 ($1,299 in force, up $99)
    Paid: 3 (2 in force, up 1)
    Suspended without warning: 0 (1 in force, down 1)
    Overdue forever: 0 (1 in force, down 1)
    New card never tried: 0 (1 in force, down 1)
    Attempts: 23 (20 in force, up 3)
    Notices sent: 12 (10 in force, up 2)
    Days of unpaid service: 27 (424 in force, down 397)
    Grades: 3 Better, 0 Worse, 0 Mixed, 3 Changed, 0 Same
    Worse or Mixed: none

    Stress test, 273 customers:
    Recovered: $44,812 ($36,904 in force, up $7,908)
    Paid: 102 (84 in force, up 18)
    Suspended without warning: 0 (42 in force, down 42)
    Overdue forever: 0 (63 in force, down 63)
    New card never tried: 0 (56 in force, down 56)
    Attempts: 948 (834 in force, up 114)
    Notices sent: 513 (420 in force, up 93)
    Days of unpaid service: 1,185 (25,308 in force, down 24,123)
    Grades: 137 Better, 9 Worse, 0 Mixed, 127 Changed, 0 Same
    Worse or Mixed:
    Paid on Fridays, Starter, Saturday (Worse): Stops paying.
    Paid on Fridays, Starter, Sunday (Worse): Stops paying.
    Paid on Fridays, Team, Saturday (Worse): Stops paying.
    Paid on Fridays, Team, Sunday (Worse): Stops paying.
    Paid on Fridays, Enterprise, Saturday (Worse): Stops paying.
    Paid on Fridays, Enterprise, Sunday (Worse): Stops paying.
    Paid fortnightly, Starter, Saturday (Worse): Stops paying.
    Paid fortnightly, Team, Saturday (Worse): Stops paying.
    Paid fortnightly, Enterprise, Saturday (Worse): Stops paying.

    """
}

test "the comparison that's copied gives the customers on the timelines by name alone" {
  tab = open_marked()
  choose(tab, "Strict")
  for day in ["Saturday", "Sunday"] {
    add_sample(tab, "Paid on Fridays", "Starter, {day}: Written off on day 10")
  }

  tab.click("Export")
  tab.click("Copy the comparison as text")
  text = tab.copied() else panic("it has just been copied")
  expect text.contains("""
    Grades: 3 Better, 2 Worse, 0 Mixed, 3 Changed, 0 Same
    Worse or Mixed:
    Paid on Fridays (Worse): Stops paying.
    Paid on Fridays (Worse): Stops paying.

    Stress test, 273 customers:
    """)
}

test "the page says what it has copied" {
  (item, message) = each(
    ("Copy the rules as text", "The rules are on the clipboard."),
    ("Copy the comparison as text", "The comparison is on the clipboard."),
  )
  tab = open_marked()
  tab.click("Export")
  tab.click(item)
  expect tab.is_visible(message)
}
