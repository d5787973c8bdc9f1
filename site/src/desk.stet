// What the billing manager is working on. Every change goes through `change`, which saves it and
// makes it a step that can be undone.
import storage
import extra/undo { History }
import ./rules/clause { Clause }
import ./rules/run { run }
import ./rules/workspace { Workspace }

live saved = storage.slot("workspace", Workspace.example(), on.outside_change: forget_history())

var history = History<Workspace>.new()

pub live workspace = @saved.value
pub live clauses = @workspace.clauses
pub live customers = @workspace.customers
pub live warning_days = @workspace.warning_days
pub live runs = @customers.map(customer => run(@clauses, customer, @warning_days))
pub live can_undo = @history.can_undo()
pub live can_redo = @history.can_redo()
pub live is_unreadable = @saved.is_unreadable

fn change(take next: Workspace) {
  if next == @workspace { return }
  @history.record(@workspace)
  @saved.set(next)
}

pub fn undo() {
  var restored = copy @workspace
  if @history.undo(edit restored) { @saved.set(restored) }
}

pub fn redo() {
  var restored = copy @workspace
  if @history.redo(edit restored) { @saved.set(restored) }
}

// Undo would otherwise erase what another tab has done.
fn forget_history() { @history.clear() }

pub fn replace_clauses(clauses: [Clause]) { change(Workspace { ..@workspace, clauses }) }
