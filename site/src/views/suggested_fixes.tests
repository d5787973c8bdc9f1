// The buttons that clear a flag: what each adds, and what the page then says of it.
import test_tabs { BrowserTab, css, open_tab, wait }
import ./page_helpers { add_friday_retry, choose, in_lane, outcome, renewal, script_customer }

with test_tabs

const enterprise = "Enterprise, $1,200"

// Under the first draft, nothing cuts an Enterprise customer off before they pay like this.
const pays_late = [("Pays by bank transfer", 30, renewal)]

const viktors_fix =
  "Warn of suspension on day 25 (Enterprise). Cancel and write off on day 28 (Enterprise)."

fn press_fix(tab: BrowserTab, name: Str) {
  // By then any earlier message has gone.
  wait(10s)
  tab.click(in_lane(name, ".fix"))
}

// The one message has to be of this kind, and say just this. `own` is its sentence about the
// timelines, and `others` is how many of the stress test's customers it gave a loss.
fn expect_message(
  tab: BrowserTab,
  added: Str,
  kind: Str = "success",
  own: Str = "It gave none of your 6 customers a loss.",
  others: Str = "none",
) {
  expect tab.attribute(css(".toast"), "data-kind") == kind
  expect tab.is_visible(
    "Added: {added} {own} It gave {others} of the stress test's 273 customers a loss."
  )
}

// Dollars recovered, and then the unwarned, the overdue forever and the cards never tried.
fn totals_after_fix(tab: BrowserTab, name: Str) -> List<Text> {
  tab.click("Timelines")
  press_fix(tab, name)
  tab.click("Stress test")
  tab.texts(css(".scorecard dt + dd"))
}

test "the three suggested fixes clear the first draft's flags" {
  tab = open_tab("/")
  tab.click("Add a warning")
  expect_message(tab, "Warn of suspension on day 11 (Starter or Team).")
  tab.click("Add a warning and a write-off")
  press_fix(tab, "Theo")
  expect tab.count(css(".flag")) == 0 and tab.count(css(".clause")) == 10
  expect outcome(tab, "Viktor") == "Written off on day 28"
  expect outcome(tab, "Theo") == "Paid on day 16"
}

test "a suggested warning comes as far ahead as is asked for" {
  tab = open_tab("/")
  tab.type("Flag a cut-off unless warned", "14 days ahead")
  press_fix(tab, "Nell")
  expect_message(tab, "Warn of suspension on day 0 (Starter or Team).")
  expect tab.count(in_lane("Nell", ".flag")) == 0
}

test "Viktor's write-off brings a warning, and cuts nobody else off unwarned" {
  tab = open_tab("/")
  expect totals_after_fix(tab, "Viktor") == ["$36,904", "42", "0", "56"]
  expect_message(tab, viktors_fix)
}

test "Viktor's write-off comes alone if everyone is warned on day 11" {
  tab = open_tab("/")
  tab.click("Add a notice")
  tab.type("Action", "Warn of suspension")
  tab.type("Day", "11")
  tab.click("Add a write-off")
  expect_message(tab, "Cancel and write off on day 28 (Enterprise).")
}

test "Nell's warning is for every reason, and the three fixes leave nobody flagged" {
  tab = open_tab("/")
  expect totals_after_fix(tab, "Nell") == ["$36,904", "0", "63", "56"]
  expect_message(tab, "Warn of suspension on day 11 (Starter or Team).")
  expect totals_after_fix(tab, "Viktor") == ["$36,904", "0", "0", "56"]
  expect totals_after_fix(tab, "Theo") == ["$46,956", "0", "0", "0"]
}

test "a fix that gives nobody a loss says so of both groups, and isn't a warning" {
  tab = open_tab("/")
  press_fix(tab, "Viktor")
  expect_message(tab, viktors_fix, kind: "success", own: "It gave none of your 6 customers a loss.")
}

test "a fix warns of a loss on the timelines, whatever is in force" {
  tab = open_tab("/")
  if each(false, true) {
    choose(tab, "Strict")
    tab.click("Mark as in force")
    choose(tab, "First draft")
  }

  script_customer(tab, "Ines", "Bank block", pays_late, plan: enterprise)
  expect outcome(tab, "Ines") == "Paid on day 30"
  press_fix(tab, "Viktor")
  expect_message(
    tab,
    viktors_fix,
    kind: "warning",
    own: "It gave 1 of your 7 customers a loss: Ines.",
  )
  expect outcome(tab, "Ines") == "Written off on day 28"
}

test "a fix names the first three that it gave a loss" {
  (count, sentence) = each(
    (2, "It gave 2 of your 8 customers a loss: Ines and Abe."),
    (3, "It gave 3 of your 9 customers a loss: Ines, Abe and Zoe."),
    (4, "It gave 4 of your 10 customers a loss: Ines, Abe, Zoe and 1 more."),
  )
  tab = open_tab("/")
  for name in ["Ines", "Abe", "Zoe", "Kit"][..count] {
    script_customer(tab, name, "Bank block", pays_late, plan: enterprise)
  }

  press_fix(tab, "Viktor")
  expect_message(tab, viktors_fix, kind: "warning", own: sentence)
}

// This collects from some on Enterprise, though only after Viktor's fix would write them off.
fn add_late_retry(tab: BrowserTab) {
  add_friday_retry(tab, 30)
  for reason in ["Bank block", "Card expired", "Card closed"] { tab.click(reason) }
  expect tab.texts(css(".clause.open :is(.sentence, .conditions)"))
    == ["Retry the card on the first Friday from day 30", "No funds"]
}

test "a fix says how many it gave a loss, against the draft just before it" {
  marked = each("never", "first draft", "Strict")
  tab = open_tab("/")
  if marked == "Strict" { choose(tab, "Strict") }
  if marked != "never" { tab.click("Mark as in force") }
  if marked == "Strict" { choose(tab, "First draft") }
  add_late_retry(tab)
  press_fix(tab, "Viktor")
  expect_message(tab, viktors_fix, kind: "warning", others: "13")
}

test "a fix that gives both groups a loss counts each" {
  tab = open_tab("/")
  add_late_retry(tab)
  script_customer(tab, "Ines", "Bank block", pays_late, plan: enterprise)
  press_fix(tab, "Viktor")
  own = "It gave 1 of your 7 customers a loss: Ines."
  expect_message(tab, viktors_fix, kind: "warning", own: own, others: "13")
}

test "a long name with no spaces fits the message on a phone" {
  name = "accounts.payable.international.holdings@subsidiary.example"
  tab = open_tab("/")
  script_customer(tab, name, "Bank block", pays_late, plan: enterprise)
  tab.resize(360, 740)
  press_fix(tab, "Viktor")
  box = tab.bounding_box(css(".toast"))
  expect box.x + box.width <= 360.0 and not tab.overflows_horizontally(css(".toast"))
}
