import test_tabs { css, open_tab, wait }
import ./views/page_helpers {
  choose, diary, edit_clause, in_lane, open_diary, open_marked, outcome,
}

with test_tabs

test "the example in README.md runs as it's shown" {
  tab = open_tab("/")
  open_diary(tab, "Maya")
  expect diary(tab).filter(line => line.contains("Attempt")) == [
    "Day 3: Attempt 2 fails on card 1: no funds",
    "Day 6: Attempt 3 fails on card 1: no funds",
    "Day 9: Attempt 4 fails on card 1: no funds",
  ]
  expect outcome(tab, "Maya") == "Written off on day 25"
  expect tab.texts(css(".lane:has(.flag) h3")) == ["Nell", "Viktor", "Theo"]

  tab.click("Mark as in force")
  edit_clause(tab, "R1", "Days to wait", "4")
  expect tab.texts(css(".grade-counts li"))
    == ["1 Better", "1 Worse", "0 Mixed", "4 Changed", "0 Same"]
  expect tab.texts(in_lane("Maya", ".grade-note > *")) == ["Better", "Gain: Now pays"]
  expect outcome(tab, "Maya") == "Paid on day 4"
  expect tab.texts(in_lane("Theo", ".grade-note > *"))
    == ["Worse", "Loss: Now suspended without warning"]
  expect tab.has_text(in_lane("Theo", ".happenings"), "only 1 day after the warning")

  tab.click("Stress test")
  expect tab.texts(css(".grade-counts li"))[..3] == ["16 Better", "90 Worse", "14 Mixed"]
  tab.click("Go back to the rules in force")
  expect tab.texts(css(".grade-counts li")).last() == "273 Same"
}

test "the help opens and closes" {
  tab = open_tab("/")
  tab.click("How it works")
  expect tab.is_visible("Each day")
  expect tab.has_text(css("dialog"), "for a set day goes by the reason that the renewal failed")
  expect tab.has_text(css("dialog"), "enters the same card again has it saved under the next")
  expect tab.is_visible("Comparing")
  tab.press("escape")
  expect not tab.is_visible("Each day")
}

test "the page fits a phone, and its bar leads to the results" {
  tab = open_tab("/")
  tab.resize(360, 740)
  tab.click(css(".clause .tag", text: "R1"))
  expect not tab.overflows_horizontally(css("html"))
  expect tab.texts(css(".jump-bar .badge")) == ["3 flags"]
  tab.click(css(".jump-bar .badge"))
  expect tab.bounding_box(css(".scorecard")).y < 200.0
  tab.click("Stress test")
  expect not tab.overflows_horizontally(css("html"))
}

test "a comparison fits a phone, and a square's two stories open in sight" {
  tab = open_marked()
  choose(tab, "Strict")
  tab.resize(360, 740)
  tab.click("Read the rules in force")
  open_diary(tab, "Theo")
  expect not tab.overflows_horizontally(css("html"))
  tab.click("Stress test")
  tab.click("Grades")
  expect not tab.overflows_horizontally(css("html"))

  // By then the messages have gone from in front of the table.
  wait(10s)
  tab.click("Hops between cards")
  expect not tab.overflows_horizontally(css("dialog"))
  expect tab.is_focused(css("dialog h2"))
  tracks = tab.bounding_boxes(css(".preview .track"))
  expect tracks.size == 2 and tracks.all(box => box.y > 0.0 and box.y + box.height < 740.0)
}

test "random clicking and typing never breaks the page" {
  set_time_limit(120s)
  open_tab("/").run_random_steps(60)
}

test "random clicking and typing never breaks a comparison" {
  set_time_limit(120s)
  tab = open_marked()
  choose(tab, "Patient")
  tab.run_random_steps(40)
}

test "a long name with no spaces fits a phone, on its timeline and in its dialog" {
  name = "accounts.payable.international.holdings@subsidiary.example"
  tab = open_tab("/")
  tab.resize(360, 740)
  tab.click("Edit Maya")
  tab.type("Name", name)
  tab.click("Save")
  expect not tab.overflows_horizontally(css("html"))
  tab.click("Edit {name}")
  expect not tab.overflows_horizontally(css("dialog"))
}
