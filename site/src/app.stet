import widgets/shortcuts { Command }
import widgets/tabs
import widgets/toasts
import widgets/tooltips
import ./bench
import ./desk
import ./views/clause_list { ClauseList }
import ./views/customer_editor { CustomerEditor }
import ./views/ground_rules { GroundRules }
import ./views/in_force { InForce }
import ./views/presets { PresetMenu }
import ./views/stress_test { StressTest }
import ./views/timelines { Timelines }
import ./views/top_bar { TopBar }

type Shortcut = undo | redo

const commands: List<Command<Shortcut>> = [
  Command { id: :undo, label: "Undo", keys: "mod+z" },
  Command { id: :redo, label: "Redo", keys: "mod+shift+z" },
]

table Tab     | label: Str {
  timelines   | "Timelines"
  stress_test | "Stress test"
}

var shown = Tab.timelines

fn show_newest_customer() {
  @shown = :timelines
  Window.focus("lane-{desk.customers.size - 1}")
}

view Page() {
  var keys = shortcuts.Listener()

  <div
    class="app"
    on.keydown={match @keys.press(event, commands) else return {
      :undo => desk.undo()
      :redo => desk.redo()
    }}
  >
    <TopBar/>
    <main class="workbench">
      <aside id="rules" class="policy" aria-label="Rules">
        <header><h2>"When a renewal fails…"</h2><PresetMenu/></header>
        if desk.is_unreadable {
          <p class="alert warning">
            "Your saved rules couldn't be read, so these are the examples."
          </p>
        }
        <ClauseList/>
        <InForce/>
        <GroundRules/>
      </aside>
      <section id="outcomes" class="results" aria-label="Results">
        <tabs.Tabs
          id="results"
          aria-label="Results"
          items={Tab.all}
          selected={@shown}
          on.select={@shown = value}
        >
          view label(tab) { {tab.label} }
        </tabs.Tabs>
        <tabs.Panel id="results" class="panel">
          match @shown {
            :timelines => <Timelines/>
            :stress_test => <StressTest/>
          }
        </tabs.Panel>
      </section>
    </main>
    <JumpBar/>
    if desk.open_customer is some(subject) {
      <CustomerEditor subject={subject} on.add={show_newest_customer()}/>
    }
    <toasts.ToastList/>
    <tooltips.Tooltips/>
  </div>
}

view JumpBar() {
  live flags = bench.timelines.runs.sum(run => run.flags.size)

  <nav class="jump-bar" aria-label="Go to">
    <button class="ghost" on.click={Window.scroll_to("rules")}>"Rules"</button>
    <button class="ghost" on.click={Window.scroll_to("outcomes")}>
      "Results"
      <span class="badge {if @flags == 0 { "success" } else { "danger" }}">
        {@flags.with_noun("flag", "flags")}
      </span>
    </button>
  </nav>
}
