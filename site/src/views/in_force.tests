import test_tabs { BrowserTab, css, open_tab }
import ../rules/examples { Preset }
import ../rules/workspace { Workspace }
import ./page_helpers {
  choose, click_clause, edit_clause, open_marked, open_text, open_with, sentences, stored_work,
}

with test_tabs

fn is_comparing(tab: BrowserTab) -> Bool { tab.is_visible("Stop comparing") }

fn read_copy(tab: BrowserTab) -> List<Text> {
  if tab.count(css(".copy[open]")) == 0 { tab.click("Read the rules in force") }
  tab.texts(css(".copy .sentence"))
}

test "the copy can be read but not edited, and outlasts changes to the draft" {
  tab = open_tab("/")
  expect not is_comparing(tab)
  tab.click("Follow N1")
  tab.click("Mark as in force")
  marked = sentences(tab)
  tab.click("Add a warning")
  choose(tab, "Strict")
  edit_clause(tab, "R1", "Days to wait", "9")
  expect read_copy(tab) == marked
  expect tab.texts(css(".copy .tag")) == ["R1", "N1", "N2", "N3", "C1", "C2"]
  expect tab.texts(css(".copy li:has(.badge) .tag")) == ["N1"]
  expect tab.count(css(".copy :is(button, input, select)")) == 0
  tab.click("Go back to the rules in force")
  expect sentences(tab) == marked and tab.texts(css(".clause.off .tag")) == ["N1"]
  expect tab.count(css(".editor")) == 0
}

test "an empty draft can be marked, and is still in force after a reload" {
  tab = open_marked()
  choose(tab, "No rules")
  tab.click("Mark as in force")
  tab.reload()
  expect read_copy(tab) == [] and tab.is_visible("They have no clauses.")
}

test "the copy is shared between tabs, and one that's dropped is gone from both" {
  tab = open_marked()
  other = open_tab("/")
  choose(other, "Strict")
  other.click("Mark as in force")
  choose(tab, "Patient")
  expect read_copy(tab)[0] == "Retry the card 1 day after a failed attempt"
  tab.click("Stop comparing")
  expect not is_comparing(other) and tab.is_focused("Mark as in force")
}

test "Start over and an older file have no rules in force, and Undo brings them back" {
  tab = open_marked()
  marked = sentences(tab)
  if each(true, false) {
    choose(tab, "Start over")
  } else {
    open_text(tab, `{"clauses":[],"customers":[],"warning_days":3}`)
  }

  expect not is_comparing(tab)
  tab.click("Undo")
  expect read_copy(tab) == marked
}

test "an edited clause is one added and one removed, each under its own policy's name" {
  tab = open_marked()
  click_clause(tab, "N1")
  tab.click("Delete")
  edit_clause(tab, "N2", "Days to wait", "2")
  expect tab.texts(css(".change h4"))
    == ["1 clause added in the draft", "2 clauses removed in the draft"]
  expect tab.texts(css(".added :is(.tag, .sentence, .conditions)"))
    == ["N2", "Warn of suspension 2 days after a failed attempt", "Attempt 4"]
  expect tab.texts(css(".removed :is(.tag, .sentence)")) == [
    "N1",
    "Send a reminder 1 day after a failed attempt",
    "N3",
    "Warn of suspension 1 day after a failed attempt",
  ]
  expect not tab.is_visible("No clause is added or removed.")
  tab.click("Go back to the rules in force")
  expect tab.is_visible("No clause is added or removed.")
}

type Gesture = mark | go_back | stop | undo | retime(Bool) | add | example(Preset)
type Gestures = List<Gesture> where it.size <= 6

// The model is a list of versions, each of which differs from the one before it.
fn expect_as_modeled(gestures: [Gesture]) {
  // Timelines would only slow this down.
  var versions: List<Workspace> = [Workspace { ..Workspace.example(), customers: [] }]
  tab = open_with(versions[0])
  for gesture in gestures {
    var next = copy versions[versions.size - 1]
    match gesture {
      :mark => {
        tab.click("Mark as in force")
        next.in_force = copy next.clauses
      }
      :go_back => if next.in_force is some(in_force) {
        tab.click("Go back to the rules in force")
        next.clauses = copy in_force
      }
      :stop => if next.in_force is not none {
        tab.click("Stop comparing")
        next.in_force = none
      }
      :undo => if versions.size > 1 {
        tab.click("Undo")
        versions.truncate(versions.size - 1)
        next = copy versions[versions.size - 1]
      }
      :retime(is_later) => if next.clauses.find_where(it => it.action is :retry) is some(first) {
        // The clause is left open, so that what comes next finds the edit still under way.
        if tab.is_visible("Done") { tab.click("Done") }
        next.clauses[first].days = if is_later { 4 } else { 3 }
        edit_clause(tab, "R1", "Days to wait", "{next.clauses[first].days}")
      }
      :add => {
        tab.click("Add a notice")
        next.clauses.push(policy.usual_clause(:notice))
      }
      :example(preset) => {
        choose(tab, preset.label)
        next.clauses = preset.clauses()
      }
    }

    if next != versions[versions.size - 1] { versions.push(next) }
    expect stored_work(tab) == next
    expect tab.is_disabled("Undo") == (versions.size == 1)
    expect is_comparing(tab) == (next.in_force is not none)
  }
}

test "only marking and stopping change the copy, and each change is one step" (gestures: Gestures) {
  set_time_limit(120s)
  expect_as_modeled(gestures)
}

test "marking, going back and stopping are a step each, or none if nothing changes" {
  expect_as_modeled([
    :retime(true), :mark, :mark, :go_back, :retime(false), :go_back, :go_back, :stop,
    :undo, :undo, :undo, :undo, :undo,
  ])
}
