// Editing one of several identical customers, while another tab changes the timelines.
import test_tabs { BrowserTab, css, in_row, open_tab }
import ./page_helpers { choose }

with test_tabs

const notice = "Another tab has changed or removed this customer, so saving will add a new one."

fn edit_lane(tab: BrowserTab, position: Int) {
  tab.click(css("#lane-{position} button", text: "Edit"))
}

// The first of two identical customers is open, with Team chosen and not yet saved.
fn open_first_twin() -> BrowserTab {
  tab = open_tab("/")
  choose(tab, "Strict")
  for _ in 0..2 {
    tab.click("Stress test")
    tab.click(in_row("Paid on Fridays", "Starter, Monday: Written off on day 10"))
    tab.click("Add to the timelines")
  }

  edit_lane(tab, 6)
  tab.type("Plan", "Team, $99")
  tab
}

// The plans of everyone after the first six.
fn added_plans(tab: BrowserTab) -> List<Text> {
  tab.texts(css(".lane .case"))[6..].map(line => line.cut(' ').0)
}

test "if another tab edits the same twin, both edits are kept and the other twin is left alone" {
  tab = open_first_twin()
  other = open_tab("/")
  edit_lane(other, 6)
  other.type("Plan", "Enterprise, $1,200")
  other.click("Save")
  expect tab.is_visible(notice) and not tab.is_visible("Remove")
  tab.click("Save")
  expect added_plans(tab) == ["Enterprise", "Starter", "Team"]
  expect added_plans(other) == ["Enterprise", "Starter", "Team"]
}

test "if another tab removes the same twin, the other isn't saved over" {
  tab = open_first_twin()
  other = open_tab("/")
  edit_lane(other, 6)
  other.click("Remove")
  expect tab.is_visible(notice) and not tab.is_visible("Remove")
  tab.click("Save")
  expect added_plans(tab) == ["Starter", "Team"]
}

test "if another tab only changes the rules, the twin who's open is saved in place" {
  tab = open_first_twin()
  open_tab("/").click("Follow R1")
  expect not tab.is_visible(notice) and tab.is_visible("Remove")
  tab.click("Save")
  expect added_plans(tab) == ["Team", "Starter"]
}
