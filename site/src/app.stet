import widgets/shortcuts { Command }
import widgets/toasts
import widgets/tooltips
import ./desk
import ./views/clause_list { ClauseList }
import ./views/customer_editor { CustomerEditor }
import ./views/presets { PresetMenu }
import ./views/timelines { Timelines }
import ./views/top_bar { TopBar }

type Shortcut = undo | redo

const commands: List<Command<Shortcut>> = [
  Command { id: :undo, label: "Undo", keys: "mod+z" },
  Command { id: :redo, label: "Redo", keys: "mod+shift+z" },
]

view Page() {
  var keys = shortcuts.Listener()

  <div
    class="app"
    on.keydown={match @keys.press(event, commands) else return {
      :undo => desk.undo()
      :redo => desk.redo()
    }}
  >
    <TopBar/>
    <main class="workbench">
      <aside class="policy" aria-label="Rules">
        <header><h2>"When a renewal fails…"</h2><PresetMenu/></header>
        if desk.is_unreadable {
          <p class="alert warning">
            "Your saved rules couldn't be read, so these are the examples."
          </p>
        }
        <ClauseList/>
      </aside>
      <section class="results" aria-label="Results"><div><Timelines/></div></section>
    </main>
    if desk.open_customer is some(subject) { <CustomerEditor subject={subject}/> }
    <toasts.ToastList/>
    <tooltips.Tooltips/>
  </div>
}
