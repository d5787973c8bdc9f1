import test_tabs { BrowserTab, open_tab }
import ../rules/clause { Clause }
import ../rules/workspace { Workspace }
import ./page_helpers {
  click_clause, in_lane, open_conditions, outcome, save_elsewhere, stored_work,
}

with test_tabs

test "the sliders limit attempts and days overdue, and their top end means no limit" {
  tab = open_tab("/")
  click_clause(tab, "R1")
  tab.type("Attempts so far, to", "20")
  expect open_conditions(tab) == [] and outcome(tab, "Maya") == "Paid on day 12"
  expect tab.texts(in_lane("Viktor", ".flag p"))
    == ["Overdue forever. It's still being chased a year later, after 122 attempts."]
  tab.type("Days overdue, to", "8")
  expect open_conditions(tab) == ["0 to 8 days overdue"]
  expect outcome(tab, "Maya") == "Written off on day 25"
  tab.type("Attempts so far, from", "2")
  expect open_conditions(tab) == ["Attempt 2 or later", "0 to 8 days overdue"]
  expect tab.count(in_lane("Maya", ".is-declined")) == 1
}

// Opens a retry with these limits, as a file might have them.
fn open_retry(attempts: Span, overdue: Span) -> BrowserTab {
  retry = Clause { action: :retry, trigger: :failure, days: 1, attempts, overdue }
  tab = open_tab("/")
  save_elsewhere(tab, Workspace { clauses: [retry], customers: [] })
  click_clause(tab, "R1")
  tab
}

test "moving a slider's lower end keeps an upper limit that's beyond the slider" {
  tab = open_retry(Span { from: 1, to: 30 }, Span { from: 0, to: 60 })
  tab.type("Attempts so far, from", "2")
  tab.type("Days overdue, from", "2")
  expect open_conditions(tab) == ["Attempts 2 to 30", "2 to 60 days overdue"]
}

test "a thumb that's pushed past the other never turns a file's limits back to front" {
  limits = each(Span { from: 0, to: 0 }, Span { from: 25, to: 30 }, Span { from: 25 })
  (thumb, key) = each(("from", "end"), ("to", "home"))
  tab = open_retry(limits, Span { from: 0 })
  before = open_conditions(tab)
  tab.press_in("Attempts so far, {thumb}", key)
  expect open_conditions(tab) == before
}

test "moving one end of a slider leaves the other as it was" {
  from: Days = each(0, 3)
  to: Days? = each(none, some(19), some(20), some(60))
  (thumb, moved) = each(("from", Span { from: 7, to }), ("to", Span { from, to: 7 }))
  tab = open_retry(Span { from, to }, Span { from, to })
  tab.type("Attempts so far, {thumb}", "7")
  tab.type("Days overdue, {thumb}", "7")
  clause = stored_work(tab).clauses[0]
  expect clause.attempts == moved and clause.overdue == moved
}
