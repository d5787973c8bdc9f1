// What the page says after a fix, about the customers on the timelines.
import test_tabs { BrowserTab, css, open_tab, wait }
import ./page_helpers { choose, in_lane, outcome, renewal, script_customer }

with test_tabs

const enterprise = "Enterprise, $1,200"

// Under the first draft, nothing cuts an Enterprise customer off before they pay like this.
const pays_late = [("Pays by bank transfer", 30, renewal)]

// Presses Viktor's fix, whose message has to be of this kind and say this of the timelines.
fn expect_viktors_fix(tab: BrowserTab, kind: Str, sentence: Str) {
  // By then any earlier message has gone.
  wait(10s)
  tab.click(in_lane("Viktor", ".fix"))
  expect tab.attribute(css(".toast"), "data-kind") == kind
  expect tab.is_visible(
    "Added: Warn of suspension on day 25 (Enterprise). Cancel and write off on day 28 (Enterprise). "
      + "{sentence} It gave none of the stress test's 273 customers a loss."
  )
}

test "a fix warns of a loss on the timelines, whatever is in force" {
  tab = open_tab("/")
  if each(false, true) {
    choose(tab, "Strict")
    tab.click("Mark as in force")
    choose(tab, "First draft")
  }

  script_customer(tab, "Ines", "Bank block", pays_late, plan: enterprise)
  expect outcome(tab, "Ines") == "Paid on day 30"
  expect_viktors_fix(tab, "warning", "It gave 1 of your 7 customers a loss: Ines.")
  expect outcome(tab, "Ines") == "Written off on day 28"
}

test "a fix that gives nobody a loss says so of both groups, and isn't a warning" {
  expect_viktors_fix(open_tab("/"), "success", "It gave none of your 6 customers a loss.")
}

test "a fix names the first three that it gave a loss" {
  (count, sentence) = each(
    (2, "It gave 2 of your 8 customers a loss: Ines and Abe."),
    (3, "It gave 3 of your 9 customers a loss: Ines, Abe and Zoe."),
    (4, "It gave 4 of your 10 customers a loss: Ines, Abe, Zoe and 1 more."),
  )
  tab = open_tab("/")
  for name in ["Ines", "Abe", "Zoe", "Kit"][..count] {
    script_customer(tab, name, "Bank block", pays_late, plan: enterprise)
  }

  expect_viktors_fix(tab, "warning", sentence)
}

test "a long name with no spaces fits the message on a phone" {
  name = "accounts.payable.international.holdings@subsidiary.example"
  tab = open_tab("/")
  script_customer(tab, name, "Bank block", pays_late, plan: enterprise)
  tab.resize(360, 740)
  tab.click(in_lane("Viktor", ".fix"))
  box = tab.bounding_box(css(".toast"))
  expect box.x + box.width <= 360.0 and not tab.overflows_horizontally(css(".toast"))
}
