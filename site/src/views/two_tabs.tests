// Editing a customer while another tab changes the work. Identical customers are called twins.
import test_tabs { BrowserTab, css, open_tab }
import ../rules/customer { Customer }
import ../rules/terms { Plan }
import ../rules/workspace { Workspace }
import ./page_helpers { add_sample, choose, in_lane, names, open_with, save_elsewhere, stored_work }

with test_tabs

const notice = "Another tab has changed or removed this customer, so saving will add a new one."

fn edit_lane(tab: BrowserTab, position: Int) {
  tab.click(css("#lane-{position} button", text: "Edit"))
}

// Gives the customer a new name, or with none removes them.
fn rename(tab: BrowserTab, name: Str, new_name: Str?) {
  tab.click("Edit {name}")
  typed = new_name else return tab.click("Remove")
  tab.type("Name", typed)
  tab.click("Save")
}

test "a customer who's being scripted outlasts a change to the rules in another tab" {
  tab = open_tab("/")
  tab.click("Script a customer")
  tab.type("Name", "Ines")
  tab.click("Add a step")
  open_tab("/").click("Follow R1")
  expect tab.count(css("dialog")) == 1
  tab.click("Save")
  expect tab.texts(in_lane("Ines", ".script"))
    == ["Adds a working card 2 days after the first notice."]
}

test "whatever another tab does to a customer, an open edit is saved and undoes none of it" {
  set_time_limit(120s)
  mine = each("Maya", "Nell", "Theo")
  theirs = each("Maya", "Nell", "Theo")
  their_name: Str? = each(none, some("Kit"))
  tab = open_tab("/")
  tab.click("Edit {mine}")
  tab.type("Name", "Ines")
  other = open_tab("/")
  rename(other, theirs, their_name)
  left = names(other)
  expect tab.count(css("dialog")) == 1
  expect tab.count(css("dialog .alert")) == Int(mine == theirs)
  tab.click("Save")

  // There's no telling which of two edits to one customer is wanted, so both are kept.
  expected: List<Text> = if mine == theirs {
    left + ["Ines"]
  } else {
    left.map(name => name.replace(mine, "Ines"))
  }

  expect names(tab) == expected and names(other) == expected
}

test "Remove takes the customer who's open, though another tab has moved them up" {
  tab = open_tab("/")
  tab.click("Edit Nell")
  rename(open_tab("/"), "Maya", none)
  tab.click("Remove")
  expect names(tab) == ["Omar", "Viktor", "Priya", "Theo"]
}

test "a customer whom another tab removes and then brings back is saved in their own place" {
  tab = open_tab("/")
  tab.click("Edit Nell")
  tab.type("Name", "Ines")
  other = open_tab("/")
  rename(other, "Nell", none)
  expect tab.is_visible(notice) and not tab.is_visible("Remove")
  other.click("Undo")
  expect not tab.is_visible(notice) and tab.is_visible("Remove")
  tab.click("Save")
  expect names(tab) == ["Maya", "Omar", "Ines", "Viktor", "Priya", "Theo"]
  expect names(other) == names(tab)
}

// The first of two identical customers is open, with Team chosen and not yet saved.
fn open_first_twin() -> BrowserTab {
  tab = open_tab("/")
  choose(tab, "Strict")
  for _ in 0..2 {
    add_sample(tab, "Paid on Fridays", "Starter, Monday: Written off on day 10")
  }

  edit_lane(tab, 6)
  tab.type("Plan", "Team, $99")
  tab
}

// The plans of everyone after the first six.
fn added_plans(tab: BrowserTab) -> List<Text> {
  tab.texts(css(".lane .case"))[6..].map(line => line.cut(' ').0)
}

test "if another tab edits the same twin, both edits are kept and the other twin is left alone" {
  tab = open_first_twin()
  other = open_tab("/")
  edit_lane(other, 6)
  other.type("Plan", "Enterprise, $1,200")
  other.click("Save")
  expect tab.is_visible(notice) and not tab.is_visible("Remove")
  tab.click("Save")
  expect added_plans(tab) == ["Enterprise", "Starter", "Team"]
  expect added_plans(other) == ["Enterprise", "Starter", "Team"]
}

test "if another tab removes the same twin, the other isn't saved over" {
  tab = open_first_twin()
  other = open_tab("/")
  edit_lane(other, 6)
  other.click("Remove")
  expect tab.is_visible(notice) and not tab.is_visible("Remove")
  tab.click("Save")
  expect added_plans(tab) == ["Starter", "Team"]
}

test "if another tab only changes the rules, the twin who's open is saved in place" {
  tab = open_first_twin()
  open_tab("/").click("Follow R1")
  expect not tab.is_visible(notice) and tab.is_visible("Remove")
  tab.click("Save")
  expect added_plans(tab) == ["Team", "Starter"]
}

test "if a twin was changed in a save that this tab missed, the other isn't saved over" {
  tab = open_first_twin()
  var work = stored_work(tab)
  work.customers[6].plan = :enterprise
  save_elsewhere(tab, work, is_heard: false)
  tab.click("Save")
  expect tab.is_visible(notice)
  tab.click("Save")
  expect added_plans(tab) == ["Enterprise", "Starter", "Team"]
}

// The model knows who is who, which the page can't see. Customers differ only in their plans, so
// they're often identical.
data Person { id: Int, plan: Plan }

type Few = Int where 0 <= it <= 3
type Act = change(Few, Plan) | remove(Few) | add(Plan) | undo
type Acts = List<Act> where it.size <= 5
type Plans = List<Plan> where 1 <= it.size <= 4

fn Person.customer(self) -> Customer { Customer { name: "Sam", plan: @plan, reason: :closed } }

fn work_with(people: [Person]) -> Workspace {
  Workspace { clauses: [], customers: people.map(it => it.customer()) }
}

// The last of the versions is the current one, and the rest are the other tab's Undo.
fn perform(act: Act, edit versions: List<List<Person>>, new_id: Int) {
  var people = versions[versions.size - 1]
  match act {
    :change(at, plan) => if at < people.size { people[at].plan = plan }
    :remove(at) => if at < people.size { _ = people.remove(at) }
    :add(plan) => people.push(Person { id: new_id, plan })
    :undo => return versions.truncate(max(1, versions.size - 1))
  }

  if people != versions[versions.size - 1] { versions.push(people) }
}

test "whatever another tab does, saving or removing touches only the customer who was opened" (
  plans: Plans,
  opened: Few,
  acts: Acts,
  removes: Bool,
) {
  set_time_limit(120s)
  var people = List.filled_by(plans.size, id => Person { id, plan: plans[id] })
  mine = copy people[opened % plans.size]
  tab = open_with(work_with(people))
  edit_lane(tab, mine.id)
  tab.type("Name", "Ines")

  var versions: List<List<Person>> = [people], has_twin_gone = false
  for i, act in acts {
    perform(act, edit versions, plans.size + i)
    now = versions[versions.size - 1]
    if people.any(it => it.plan == mine.plan and not now.has(it)) { has_twin_gone = true }
    people = now
    save_elsewhere(tab, work_with(people))
  }

  var expected = people.map(it => it.customer())
  edited = Customer { ..mine.customer(), name: "Ines" }
  if tab.is_visible(notice) {
    // Only Undo, or the loss of someone identical, may leave the page unable to tell.
    expect has_twin_gone or acts.has(:undo)
    expect not tab.is_visible("Remove")
    tab.click("Save")
    expected.push(edited)
  } else {
    expect people.has(mine)
    position = people.find(mine) else panic("they're still there")
    tab.click(if removes { "Remove" } else { "Save" })
    if removes { _ = expected.remove(position) } else { expected[position] = edited }
  }

  expect stored_work(tab).customers == expected
}
