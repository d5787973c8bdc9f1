import test_tabs { BrowserTab, css, open_tab, wait }
import ./views/page_helpers { choose, click_clause, names, open_with, outcome, stored_work }

with test_tabs

test "an example replaces the rules, and can be undone and redone" {
  tab = open_tab("/")
  expect tab.is_disabled("Undo") and tab.is_disabled("Redo")
  choose(tab, "Patient")
  expect outcome(tab, "Maya") == "Paid on day 4"
  expect tab.count(css(".flag")) == 0
  tab.click("Undo")
  expect outcome(tab, "Maya") == "Written off on day 25" and tab.is_disabled("Undo")
  tab.press("ctrl+shift+z")
  expect outcome(tab, "Maya") == "Paid on day 4"
  tab.press("ctrl+z")
  expect outcome(tab, "Maya") == "Written off on day 25"
}

test "an example leaves the length of warning as it was, and so does a reload" {
  tab = open_tab("/")
  tab.type("Flag a cut-off unless warned", "5 days ahead")
  choose(tab, "Strict")
  tab.reload()
  expect tab.value("Flag a cut-off unless warned") == "5"
}

test "the rules outlast a reload" {
  tab = open_tab("/")
  choose(tab, "Strict")
  tab.reload()
  expect outcome(tab, "Maya") == "Written off on day 10"
}

test "another tab's change is shown, and can't be undone from this one" {
  tab = open_tab("/")
  choose(tab, "Strict")
  choose(open_tab("/"), "Patient")
  expect outcome(tab, "Maya") == "Paid on day 4" and tab.is_disabled("Undo")
}

test "damaged storage gives the examples, and says so" {
  tab = open_tab("/")
  tab.store(:local, "workspace", `{"clauses":[{"action":"retry","trigger":"failure","days":-4}]}`)
  tab.reload()
  expect tab.is_visible("Your saved rules couldn't be read, so these are the examples.")
  expect tab.count(css(".clause")) == 6
  tab.click("Add a cut-off")
  tab.reload()
  expect tab.count(css(".clause")) == 7 and tab.stored(:local, "workspace.unread") is not none
}

test "the page goes on working when storage is full" {
  tab = open_tab("/")
  tab.set_storage_full(true)
  choose(tab, "Strict")
  expect outcome(tab, "Maya") == "Written off on day 10"
}

// Another tab saves one customer and no rules, while this one is asleep and doesn't hear of it.
fn miss_a_save(tab: BrowserTab) {
  text = `{"clauses":[],"customers":[{"name":"Ines","plan":"team","reason":"closed"}]}`
  tab.store(:local, "workspace", text, is_heard: false)
}

test "a tab that has missed a save catches up and says so, and doesn't write over it" {
  tab = open_tab("/")
  miss_a_save(tab)
  tab.click("Follow R1")
  expect names(tab) == ["Ines"] and tab.is_disabled("Undo")
  expect tab.has_text(css(".toast"), "Another tab got there first")
  tab.click("Add a retry")
  tab.reload()
  expect names(tab) == ["Ines"] and tab.count(css(".clause")) == 1
}

// Each of these ends in a click that would save something.
const ways_to_save: List<List<Text>> = [
  ["Undo"],
  ["Redo"],
  ["Add a cut-off"],
  ["Add a warning"],
  ["Mark as in force"],
  ["Go back to the rules in force"],
  ["Stop comparing"],
  ["Examples", "Strict"],
  ["Examples", "Start over"],
  ["Edit Maya", "Remove"],
  ["Edit Maya", "Add a step", "Save"],
]

test "no way of saving writes over a save that was missed, or says that it has worked" {
  clicks = ways_to_save[each(0..ways_to_save.size)]
  tab = open_tab("/")
  tab.click("Mark as in force")
  tab.click("Follow N1")
  tab.click("Follow N2")

  // By then the message about marking has gone.
  wait(10s)
  tab.click("Undo")
  miss_a_save(tab)
  theirs = stored_work(tab)
  for target in clicks { tab.click(target) }

  expect stored_work(tab) == theirs
  expect tab.count(css(".toast")) == 1 and tab.has_text(css(".toast"), "Another tab")
  expect tab.count(css(".editor")) == 0
}

test "a customer who couldn't be saved over a missed save is still there to save again" {
  tab = open_tab("/")
  tab.click("Script a customer")
  tab.type("Name", "Kit")
  miss_a_save(tab)
  tab.click("Save")
  tab.click("Save")
  expect names(tab) == ["Ines", "Kit"]
}

test "changes add up, and can be undone, while storage is full" {
  tab = open_tab("/")
  tab.click("Follow C1")
  tab.set_storage_full(true)
  tab.click("Follow R1")
  tab.click("Follow N1")
  expect tab.texts(css(".clause.off .tag")) == ["R1", "N1", "C1"]
  tab.click("Undo")
  expect tab.texts(css(".clause.off .tag")) == ["R1", "C1"]
}

// There are so few values that an edit often ends where it began.
type Value = first | other | extreme
type Gesture = enter(Field, Value, Value) | flip_switch | press_undo | press_redo
type Gestures = List<Gesture> where it.size <= 6

// Each of R1's fields, and what to type for each Value. A wait of 90 days is refused.
table keys_for(field: Field) -> (Str, List<Text>) {
  :days     => ("Days to wait", ["3", "12", "90"])
  :attempts => ("Attempts so far, to", ["3", "6", "20"])
  :overdue  => ("Days overdue, from", ["0", "6", "60"])
}

// The model is a list of versions, each of which differs from the one before it.
fn expect_steps_as_modeled(gestures: [Gesture]) {
  // Timelines would only slow this down.
  start = Workspace { ..Workspace.example(), customers: [] }
  tab = open_with(start)
  var versions: List<Workspace> = [start], at = 0
  var previous: Field? = none
  for gesture in gestures {
    match gesture {
      :enter(field, passing, last) => {
        // Otherwise this would be more of the same edit.
        if previous == field and tab.is_visible("Done") { click_clause(tab, "R1") }
        if not tab.is_visible("Done") { click_clause(tab, "R1") }
        (label, keys) = keys_for(field)
        for value in [passing, last] { tab.type(label, keys[Int(value)]) }
        previous = field
      }
      :flip_switch => tab.click("Follow N1")
      :press_undo => if at > 0 {
        tab.click("Undo")
        at -= 1
      }
      :press_redo => if at < versions.size - 1 {
        tab.click("Redo")
        at += 1
      }
    }

    if gesture is :enter(_, _, _) | :flip_switch and stored_work(tab) != versions[at] {
      at += 1
      versions.truncate(at)
      versions.push(stored_work(tab))
    }

    expect stored_work(tab) == versions[at]
    expect tab.is_disabled("Undo") == (at == 0)
    expect tab.is_disabled("Redo") == (at == versions.size - 1)
  }
}

test "every Undo and Redo changes something, and no edit is passed over" (gestures: Gestures) {
  expect_steps_as_modeled(gestures)
}

test "an edit of any field that ends where it began leaves Undo and Redo as they were" {
  there_and_back = Gesture.enter(each(Field.days, Field.attempts, Field.overdue), :other, :first)
  expect_steps_as_modeled([
    :flip_switch,
    there_and_back,
    :flip_switch,
    :press_undo,
    :press_undo,
    there_and_back,
    :press_redo,
  ])
}

test "an edit that's still under way rules out Redo, even by its keys" {
  tab = open_tab("/")
  tab.click("Follow N1")
  tab.click("Undo")
  click_clause(tab, "R1")
  tab.type("Days to wait", "5")
  edited = stored_work(tab)
  tab.press_in("Done", "ctrl+shift+z")
  expect stored_work(tab) == edited and tab.is_disabled("Redo")
  tab.press_in("Done", "ctrl+z")
  expect stored_work(tab) == Workspace.example() and tab.is_disabled("Undo")
}

test "an edit that's under way when another tab saves can't be undone over that tab's work" {
  tab = open_tab("/")
  click_clause(tab, "R1")
  tab.type("Days to wait", "5")
  if each(true, false) {
    choose(open_tab("/"), "No rules")
  } else {
    miss_a_save(tab)
    tab.press("0")
  }

  expect tab.count(css(".clause")) == 0 and tab.is_disabled("Undo")
}
