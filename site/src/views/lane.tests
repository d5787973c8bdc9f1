import test_tabs { BrowserTab, css, open_tab }
import ./page_helpers {
  choose, click_clause, edit_clause, flag_titles, in_lane, marks, open_diary, open_marked, outcome,
}

with test_tabs

// A customer's grade, and then their losses and gains.
fn grading(tab: BrowserTab, name: Str) -> List<Text> { tab.texts(in_lane(name, ".grade-note > *")) }

fn labels(tab: BrowserTab, name: Str) -> List<Text> { tab.texts(in_lane(name, "h4")) }

test "under Strict three are Better, and Theo has two gains" {
  tab = open_marked()
  expect tab.texts(css(".grade")) == List.filled(6, "Same") and tab.count(css(".track")) == 6
  choose(tab, "Strict")
  expect tab.texts(css(".grade")) == ["Changed", "Changed", "Better", "Better", "Changed", "Better"]
  expect grading(tab, "Theo")
    == ["Better", "Gain: Now pays", "Gain: No longer left with a new card that's never tried"]
  expect grading(tab, "Nell") == ["Better", "Gain: No longer suspended without warning"]
  expect labels(tab, "Theo") == ["Draft: Paid on day 7", "In force: Written off on day 25"]
  expect tab.count(css(".track")) == 12

  // The holes in the rules in force aren't the draft's to fix.
  expect tab.count(css(".fix")) == 0
}

test "with the two swapped, those gains are losses" {
  tab = open_tab("/")
  choose(tab, "Strict")
  tab.click("Mark as in force")
  choose(tab, "First draft")
  expect grading(tab, "Theo")
    == ["Worse", "Loss: Stops paying", "Loss: Now left with a new card that's never tried"]
  expect grading(tab, "Viktor") == ["Worse", "Loss: Now overdue forever"]
  expect labels(tab, "Viktor")
    == ["Draft: Never settled", "In force: Written off on day 10", "Flags under the draft"]
}

test "a later retry helps Maya, hurts Theo and only moves Nell's blocked retry" {
  tab = open_marked()
  edit_clause(tab, "R1", "Days to wait", "4")
  expect grading(tab, "Maya") == ["Better", "Gain: Now pays"]
    and outcome(tab, "Maya") == "Paid on day 4"
  expect grading(tab, "Theo") == ["Worse", "Loss: Now suspended without warning"]
  expect grading(tab, "Nell") == ["Changed"]
  blocked = ".mark:has(.is-blocked)"
  expect tab.name_of(in_lane("Nell", ".happenings > .track {blocked}")).starts_with("Day 4,")
  expect tab.name_of(in_lane("Nell", ".as-in-force {blocked}")).starts_with("Day 3,")
}

test "Omar is Worse for being suspended first, and Priya's transfer cancels either suspension" {
  tab = open_tab("/")
  choose(tab, "Strict")
  tab.type("Flag a cut-off unless warned", "1 day ahead")
  tab.click("Mark as in force")
  edit_clause(tab, "C1", "Day", "3")
  expect grading(tab, "Omar") == ["Worse", "Loss: Now suspended before paying"]
  expect outcome(tab, "Omar") == "Paid on day 4" and flag_titles(tab, "Omar") == []
  expect grading(tab, "Priya") == ["Same"] and tab.count(in_lane("Priya", ".track")) == 1
  tab.click("Mark as in force")
  tab.type("Day", "5")
  expect grading(tab, "Omar") == ["Better", "Gain: No longer suspended before paying"]
}

test "against no rules Nell is Mixed, with her loss and her gain named" {
  tab = open_tab("/")
  choose(tab, "No rules")
  tab.click("Mark as in force")
  choose(tab, "First draft")
  expect tab.texts(css(".grade")) == ["Better", "Better", "Mixed", "Changed", "Better", "Better"]
  expect grading(tab, "Nell")
    == ["Mixed", "Loss: Now suspended without warning", "Gain: No longer overdue forever"]
}

test "each of the two timelines is what its policy draws alone" {
  tab = open_tab("/")
  first_draft = marks(tab, "Theo")
  choose(tab, "Patient")
  patient = marks(tab, "Theo")
  tab.click("Mark as in force")
  choose(tab, "First draft")
  expect marks(tab, "Theo", track: ".happenings > .track") == first_draft
  expect marks(tab, "Theo", track: ".as-in-force") == patient
}

test "the ruler has room for the timelines in force, which follow Play" {
  tab = open_marked()
  choose(tab, "Strict")
  expect tab.texts(css(".ticks > span")).last() == "28"
  tab.type("Stop at day", "5")
  expect labels(tab, "Omar") == ["Draft: Paid on day 4", "In force: Overdue"]
  expect tab.count(in_lane("Omar", ".as-in-force .pending")) == 3
  expect tab.count(in_lane("Omar", ".today")) == 2
  tab.type("Stop at day", "14")
  expect labels(tab, "Nell") == ["Draft: Written off on day 10", "In force: Suspended"]
  tab.click("Stop comparing")
  expect tab.texts(css(".ticks > span")).last() == "14" and tab.count(css(".grade")) == 0
}

test "the diary tells either story, with that policy's names, and only opens the draft's clauses" {
  tab = open_marked()
  click_clause(tab, "N1")
  tab.click("Delete")
  open_diary(tab, "Priya")
  expect tab.texts(css(".diary button.tag")) == ["R1", "R1", "R1", "N2"]
  tab.click("In force")
  expect tab.texts(css(".diary .tag")) == ["N1", "R1", "R1", "R1", "N3"]
  expect tab.count(css(".diary button")) == 0
  tab.type("Stop at day", "2")
  expect tab.texts(css(".diary .line"))[1..] == ["A reminder is sent", "A retry is scheduled"]
  tab.click("Stop comparing")
  expect tab.texts(css(".diary .line"))[1..] == ["A retry is scheduled"]
  expect not tab.is_visible("In force")
}

test "a story in force that's being read follows when a shorter policy is put in force" {
  tab = open_tab("/")
  choose(tab, "Patient")
  tab.click("Mark as in force")
  open_diary(tab, "Viktor")
  tab.click("In force")
  if each(true, false) { tab.type("Stop at day", "10") }
  expect tab.texts(css(".diary .tag")).last() == "C3"
  other = open_tab("/")
  choose(other, "No rules")
  other.click("Mark as in force")
  expect tab.texts(css(".diary .line")) == ["The renewal fails: a bank block"]
  expect grading(tab, "Viktor") == ["Same"]
}
