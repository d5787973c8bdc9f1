// What the billing manager is working on. Only `save` writes it. An edit gets there through
// `change`, which makes it a step that can be undone, and Undo and Redo get there through
// `restore`.
import storage
import extra/undo { History }
import widgets/toasts
import ./rules/bookmark { Bookmark }
import ./rules/clause { Clause }
import ./rules/customer { Customer }
import ./rules/flags { WarningDays }
import ./rules/workspace { Workspace }

live saved = storage.slot("workspace", Workspace.example(), on.outside_change: forget_history())

// The fields that change with every key or every pixel.
pub type Field = days | attempts | overdue

// A sample is a customer from the stress test, who can be added to the timelines.
pub type Subject = newcomer | sample(Customer) | existing(Bookmark)

// A run of changes to one field, and the work as it was before them.
data Burst { field: Field, before: Workspace }

var history = History<Workspace>.new()

// A burst may end where it began, so it's kept out of the history until it's over.
var burst: Burst? = none
live burst_is_step = @burst is some(burst) and burst.before != @workspace

// The open clause is known by its position, so it's closed whenever positions may have moved.
pub var open_clause: Size? = none

// The dialog holds work that isn't saved yet, so nothing outside it closes it.
pub var open_customer: Subject? = none

pub live workspace = @saved.value
pub live clauses = @workspace.clauses
pub live in_force = @workspace.in_force
pub live customers = @workspace.customers
pub live warning_days = @workspace.warning_days
pub live can_undo = @burst_is_step or @history.can_undo()
pub live can_redo = not @burst_is_step and @history.can_redo()
pub live is_unreadable = @saved.is_unreadable

// The bookmark of the customer who's being edited, in the list as it is now. It's a live value so
// that it's never behind the list, as it could be if it waited for the task below to run.
live bookmark: Bookmark? = match @open_customer {
  some(:existing(kept)) => kept.following(@customers)
  else => none
}

// A live value has no memory, so this keeps each move for the next one to start from. Otherwise the
// removal of the customer and the addition of a twin would look like no change at all.
task keep_bookmark {
  restart on @customers

  if @bookmark is some(moved) { @open_customer = :existing(moved) }
}

// It's none if another tab has changed or removed the customer who's being edited, or may have.
pub live open_position: Size? = @bookmark?.position()

// With a `field`, a run of changes to that field is a single step, as when a slider is dragged.
// Like the functions that call it, it returns false if `save` refuses.
fn change(next: Workspace, field: Field? = none) -> ignorable Bool {
  before = copy @workspace
  if next == before { return true }
  if field != @burst?.field { end_burst() }
  if not save(next) { return false }
  match field {
    some(changed) => if @burst is none { @burst = Burst { field: changed, before } }
    none => @history.record(before)
  }

  true
}

fn end_burst() {
  if @burst_is_step and @burst is some(burst) { @history.record(burst.before) }
  @burst = none
}

// A tab that's frozen can miss another's save, and mustn't write its own older work over that.
fn save(next: Workspace) -> ignorable Bool {
  seen = copy @workspace
  is_saved = @saved.change(it => {
    is_as_seen = it == seen
    if is_as_seen { it = copy next }
    is_as_seen
  })

  if not is_saved {
    forget_history()
    toasts.show("Another tab got there first. This is its work, so please try again.", kind: :error)
  }

  is_saved
}

pub fn undo() {
  end_burst()
  var restored = copy @workspace
  if @history.undo(edit restored) { restore(restored) }
}

pub fn redo() {
  if not @can_redo { return }
  var restored = copy @workspace
  if @history.redo(edit restored) { restore(restored) }
}

fn restore(restored: Workspace) {
  close_clause()
  save(restored)
}

// Undo would otherwise erase what another tab has done.
fn forget_history() {
  close_clause()
  @history.clear()
}

pub fn replace_workspace(next: Workspace) -> Bool {
  close_clause()
  change(next)
}

pub fn set_warning_days(warning_days: WarningDays) {
  change(Workspace { ..@workspace, warning_days })
}

pub fn replace_clauses(clauses: [Clause]) -> ignorable Bool {
  close_clause()
  change(@workspace.with_draft(clauses))
}

pub fn mark_in_force() -> Bool { change(Workspace { ..@workspace, in_force: @clauses }) }

pub fn stop_comparing() -> Bool { change(Workspace { ..@workspace, in_force: none }) }

pub fn open(position: Size) {
  @open_clause = position
  end_burst()
}

pub fn close_clause() {
  @open_clause = none
  end_burst()
}

pub fn add_clause(clause: Clause) {
  if add_clauses([clause]) { open(@clauses.size - 1) }
}

pub fn add_clauses(added: [Clause]) -> Bool { replace_clauses(@clauses + copy added) }

pub fn set_clause(position: Size, clause: Clause, field: Field? = none) {
  var edited = copy @clauses
  edited[position] = clause
  change(@workspace.with_draft(edited), field: field)
}

pub fn remove_clause(position: Size) {
  replace_clauses(@clauses[..position] + @clauses[position + 1..])
}

pub fn edit_customer(subject: Subject?) { @open_customer = subject }

// Puts this customer in place of the one who's being edited, or else adds them.
pub fn save_customer(customer: Customer) -> Bool {
  var next = copy @workspace
  if @open_position is some(position) {
    next.customers[position] = customer
  } else {
    next.customers.push(customer)
  }

  if not change(next) { return false }
  @open_customer = none
  true
}

pub fn remove_customer(position: Size) {
  @open_customer = none
  change(Workspace { ..@workspace, customers: @customers[..position] + @customers[position + 1..] })
}
