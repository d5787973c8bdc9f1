// Drives a page and reads it back, for the page tests.
import test_tabs { BrowserTab, css, open_tab }

pub fn in_lane(name: Str, selector: Str) -> Text { css(".lane[aria-label='{name}'] {selector}") }

// What each of a customer's marks says, in order.
pub fn marks(tab: BrowserTab, name: Str, track: Str = ".track") -> List<Text> {
  List.filled_by(tab.count(in_lane(name, "{track} .mark")), i => {
    tab.name_of(in_lane(name, "{track} :nth-child({i + 1} of .mark)"))
  })
}

// Opens or closes a clause, by its tag.
pub fn click_clause(tab: BrowserTab, tag: Str) { tab.click(css(".clause .tag", text: tag)) }

pub fn outcome(tab: BrowserTab, name: Str) -> Text { tab.texts(in_lane(name, ".outcome"))[0] }

pub fn flag_titles(tab: BrowserTab, name: Str) -> List<Text> {
  tab.texts(in_lane(name, ".flag strong"))
}

pub fn choose(tab: BrowserTab, preset: Str) {
  tab.click("Examples")
  tab.click(preset)
}

pub fn open_text(tab: BrowserTab, text: [u8]) {
  tab.add_file("rules.json", "application/json", text)
  tab.type(css("input[type=file]"), "rules.json")
}

// A fresh page, with the first draft in force.
pub fn open_marked() -> BrowserTab {
  tab = open_tab("/")
  tab.click("Mark as in force")
  tab
}

// Opens a clause and types in one of its fields.
pub fn edit_clause(tab: BrowserTab, tag: Str, field: Str, text: Str) {
  click_clause(tab, tag)
  tab.type(field, text)
}

// Whether a fix's message says just this, with `hurt` as how many of the 273 it gave a loss.
pub fn says_added(tab: BrowserTab, clauses: Str, hurt: Str = "none") -> Bool {
  tab.is_visible(
    "Added: {clauses} It gave none of your 6 customers a loss. "
      + "It gave {hurt} of the stress test's 273 customers a loss."
  )
}
