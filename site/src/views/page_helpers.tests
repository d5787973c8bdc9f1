// Reads a page's timelines back, for the page tests.
import test_tabs { BrowserTab, css }

pub fn in_lane(name: Str, selector: Str) -> Text { css(".lane[aria-label='{name}'] {selector}") }

// What each of a customer's marks says, in order.
pub fn marks(tab: BrowserTab, name: Str) -> List<Text> {
  List.filled_by(tab.count(in_lane(name, ".mark")), i => {
    tab.name_of(in_lane(name, ":nth-child({i + 1} of .mark)"))
  })
}

// Opens or closes a clause, by its tag.
pub fn click_clause(tab: BrowserTab, tag: Str) { tab.click(css(".clause .tag", text: tag)) }

pub fn outcome(tab: BrowserTab, name: Str) -> Text { tab.texts(in_lane(name, ".outcome"))[0] }

pub fn flag_titles(tab: BrowserTab, name: Str) -> List<Text> {
  tab.texts(in_lane(name, ".flag strong"))
}
