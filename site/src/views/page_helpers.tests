// Drives a page and reads it back, for the page tests.
import json
import test_tabs { BrowserTab, css, in_row, open_blank_tab, open_tab }
import ../rules/workspace { Workspace }

pub fn in_lane(name: Str, selector: Str) -> Text { css(".lane[aria-label='{name}'] {selector}") }

// What each of a customer's marks says, in order.
pub fn marks(tab: BrowserTab, name: Str, track: Str = ".track") -> List<Text> {
  List.filled_by(tab.count(in_lane(name, "{track} .mark")), i => {
    tab.name_of(in_lane(name, "{track} :nth-child({i + 1} of .mark)"))
  })
}

// Opens or closes a clause, by its tag.
pub fn click_clause(tab: BrowserTab, tag: Str) { tab.click(css(".clause .tag", text: tag)) }

pub fn outcome(tab: BrowserTab, name: Str) -> Text { tab.texts(in_lane(name, ".outcome"))[0] }

pub fn flag_titles(tab: BrowserTab, name: Str) -> List<Text> {
  tab.texts(in_lane(name, ".flag strong"))
}

pub fn choose(tab: BrowserTab, preset: Str) {
  tab.click("Examples")
  tab.click(preset)
}

pub fn open_text(tab: BrowserTab, text: [u8]) {
  tab.add_file("rules.json", "application/json", text)
  tab.type(css("input[type=file]"), "rules.json")
}

// A fresh page, with the first draft in force.
pub fn open_marked() -> BrowserTab {
  tab = open_tab("/")
  tab.click("Mark as in force")
  tab
}

// Opens a clause and types in one of its fields.
pub fn edit_clause(tab: BrowserTab, tag: Str, field: Str, text: Str) {
  click_clause(tab, tag)
  tab.type(field, text)
}

pub fn names(tab: BrowserTab) -> List<Text> { tab.texts(css(".lane h3")) }

// The draft's clauses, without their limits.
pub fn sentences(tab: BrowserTab) -> List<Text> { tab.texts(css(".clause .sentence")) }

pub fn stored_work(tab: BrowserTab) -> Workspace {
  json.decode<Workspace>(tab.stored(:local, "workspace") else panic("something has been saved"))
}

// Saves this work as another tab would. A tab that's asleep doesn't hear of that.
pub fn save_elsewhere(tab: BrowserTab, work: Workspace, is_heard: Bool = true) {
  tab.store(:local, "workspace", json.encode(work), is_heard: is_heard)
}

// A page that starts with this work saved.
pub fn open_with(work: Workspace) -> BrowserTab {
  tab = open_blank_tab()
  save_elsewhere(tab, work)
  tab.visit("/")
  tab
}

// Downloads the work, and returns what the file holds.
pub fn download_work(tab: BrowserTab) -> Text {
  tab.click("Export")
  tab.click("Download rules and customers")
  tab.downloads().last()?.body.utf8() else panic("a text file has been downloaded")
}

pub const same_card = "Enters the same card again"

// The cue for a step that's taken on a set day.
pub const renewal = "the renewal fails"

// Adds a customer through the dialog. A step is a move, its days and its cue.
pub fn script_customer(
  tab: BrowserTab,
  name: Str,
  reason: Str,
  steps: [(Str, Int, Str)],
  plan: Str = "Starter, $19",
  due_on: Str = "Monday",
  payday: Str = "No payday",
) {
  tab.click("Script a customer")
  tab.type("Name", name)
  tab.type("Plan", plan)
  tab.type("Renewal fails for", reason)
  tab.type("Renewal falls on", due_on)
  tab.type("Gets paid", payday)
  for i, (move, days, after) in steps {
    tab.click("Add a step")
    tab.type("Step {i + 1}, move", move)
    tab.type("Step {i + 1}, days", "{days}")
    tab.type("Step {i + 1}, after", after)
  }

  tab.click("Save")
}

pub fn open_diary(tab: BrowserTab, name: Str) { tab.click(in_row(name, "Day by day")) }

// Each line of the diary that's open, after its day.
pub fn diary(tab: BrowserTab) -> List<Text> {
  days = tab.texts(css(".diary .date b"))
  lines = tab.texts(css(".diary .line"))
  List.filled_by(lines.size, i => "{days[i]}: {lines[i]}")
}

// Adds a retry for any attempt, on the first Friday from this day, and leaves it open.
pub fn add_friday_retry(tab: BrowserTab, day: Int) {
  tab.click(css(".clause-group button", text: "Add a retry"))
  tab.type("When", "On a set day overdue")
  tab.type("Day", "{day}")
  tab.type("Then hold until", "Friday")
  tab.type("Attempts so far, to", "20")
}

// Adds a square of the stress test to the timelines.
pub fn add_sample(tab: BrowserTab, script: Str, square: Str) {
  tab.click("Stress test")
  tab.click(in_row(script, square))
  tab.click("Add to the timelines")
}

// The limits of the clause that's open.
pub fn open_conditions(tab: BrowserTab) -> List<Text> {
  tab.texts(css(".clause.open .conditions > span"))
}
