// The counts of grades, and the totals beside them, on the timelines and in the stress test.
import test_tabs { BrowserTab, css, open_tab }
import ./page_helpers {
  choose, click_clause, download_work, edit_clause, open_marked, open_text, sentences,
}

with test_tabs

// Better, Worse, Mixed, Changed and Same, in the view that's showing.
fn counts(tab: BrowserTab) -> Text { tab.texts(css(".grade-counts b")).join(", ") }

fn stress_counts(tab: BrowserTab) -> Text {
  tab.click("Stress test")
  found = counts(tab)
  tab.click("Timelines")
  found
}

fn changes(tab: BrowserTab) -> List<Text> { tab.texts(css(".change h4")) }

test "everyone is Same after marking, and after changes that only move or switch off a clause" {
  tab = open_tab("/")
  expect tab.count(css(".grade-counts, .against")) == 0
  tab.click("Mark as in force")
  expect tab.texts(css(".grade-counts li"))
    == ["0 Better", "0 Worse", "0 Mixed", "0 Changed", "6 Same"]
  expect stress_counts(tab) == "0, 0, 0, 0, 273"
  expect tab.texts(css(".against b")) == List.filled(8, "no change")

  click_clause(tab, "N1")
  tab.click("Delete")
  tab.click("Add a notice")
  tab.type("When", "After a failed attempt")
  tab.type("Days to wait", "1")
  tab.click("Card expired")
  tab.click("Card closed")
  tab.type("Attempts so far, to", "1")
  expect tab.texts(css(".clause.open .tag")) == ["N3"]
  tab.click("Add a cut-off")
  expect changes(tab) == ["1 clause added in the draft"]
  tab.click("Follow C3")
  expect counts(tab) == "0, 0, 0, 0, 6" and stress_counts(tab) == "0, 0, 0, 0, 273"
  expect changes(tab) == []
}

test "Strict beats the first draft on the four totals, though nine stop paying" {
  tab = open_marked()
  choose(tab, "Strict")
  expect counts(tab) == "3, 0, 0, 3, 0"
  expect changes(tab) == ["6 clauses added in the draft", "6 clauses removed in the draft"]

  // Theo's $99 is the only payment that's new.
  expect tab.texts(css(".against"))[..2] == ["$1,299 in force, up $99", "2 paid in force, up 1"]
  tab.click("Stress test")
  expect counts(tab) == "137, 9, 0, 127, 0"
  expect tab.texts(css("dt + dd")) == ["$44,812", "0", "0", "0", "948", "513", "1,185"]
  expect tab.texts(css(".against")) == [
    "$36,904 in force, up $7,908",
    "84 paid in force, up 18",
    "42 in force, down 42",
    "63 in force, down 63",
    "56 in force, down 56",
    "834 in force, up 114",
    "420 in force, up 93",
    "25,308 in force, down 24,123",
  ]

  tab.click("Mark as in force")
  choose(tab, "First draft")
  expect counts(tab) == "9, 137, 0, 127, 0"
  expect tab.texts(css(".against"))[0] == "$44,812 in force, down $7,908"
}

test "a later retry is graded the same after a reload, or a download that's opened" {
  tab = open_marked()
  edit_clause(tab, "R1", "Days to wait", "4")
  match each("as it is", "reloaded", "downloaded", "undone") {
    "reloaded" => tab.reload()
    "downloaded" => {
      file = download_work(tab)
      choose(tab, "Start over")
      expect counts(tab) == ""
      open_text(tab, file)
    }
    "undone" => {
      open_text(tab, `{"clauses":[],"customers":[],"warning_days":3}`)
      expect counts(tab) == ""
      tab.click("Undo")
    }
    else => {}
  }

  expect changes(tab) == ["1 clause added in the draft", "1 clause removed in the draft"]
  expect stress_counts(tab) == "16, 90, 14, 153, 0"
}

test "both policies are judged by today's length of warning, which going back leaves alone" {
  tab = open_marked()
  edit_clause(tab, "C1", "Day", "12")
  tab.click("Stress test")
  expect counts(tab) == "0, 84, 0, 42, 147"
  tab.type("Flag a cut-off unless warned", "5 days ahead")
  expect counts(tab) == "0, 0, 0, 126, 147"
  expect tab.texts(css("dt + dd"))[1] == "126"
  expect tab.texts(css(".against"))[2] == "126 in force, no change"
  tab.click("Go back to the rules in force")
  expect sentences(tab)[4] == "Suspend service on day 14"
  expect tab.value("Flag a cut-off unless warned") == "5" and counts(tab) == "0, 0, 0, 0, 273"
  tab.click("Undo")
  expect sentences(tab)[4] == "Suspend service on day 12"
}

test "an earlier suspension is a loss for those who go on to pay" {
  tab = open_tab("/")
  choose(tab, "Strict")
  tab.type("Flag a cut-off unless warned", "1 day ahead")
  tab.click("Mark as in force")
  edit_clause(tab, "C1", "Day", "3")
  tab.click("Stress test")
  expect counts(tab) == "0, 21, 0, 192, 60"
  expect tab.texts(css(".costs dd"))[4..] == ["780", "1,185 in force, down 405"]
}

test "a draft can be compared with no rules at all" {
  tab = open_tab("/")
  choose(tab, "No rules")
  tab.click("Mark as in force")
  choose(tab, "First draft")
  expect counts(tab) == "4, 0, 1, 1, 0" and stress_counts(tab) == "154, 7, 56, 56, 0"
}

test "both policies are played on today's customers, even if there are none" {
  tab = open_marked()
  choose(tab, "Strict")
  tab.click("Edit Nell")
  tab.click("Remove")
  expect counts(tab) == "2, 0, 0, 3, 0"
  open_text(tab, `{"clauses":[],"customers":[],"in_force":[]}`)
  expect counts(tab) == "0, 0, 0, 0, 0"
}
