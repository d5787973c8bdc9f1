import icons { Icon }
import widgets/menus
import widgets/toasts
import ../desk
import ../rules/examples { Preset }
import ../rules/workspace { Workspace }

fn use_preset(preset: Preset) {
  if not desk.replace_clauses(preset.clauses()) { return }
  toasts.show("Switched to “{preset.label}”. Undo brings back the rules that you had.")
}

fn start_over() {
  if not desk.replace_workspace(Workspace.example()) { return }
  toasts.show("Started over. Undo brings back what you had.")
}

pub view PresetMenu() {
  <menus.Menu class="small">
    view label() { "Examples" <Icon name={icons.chevron_down}/> }
    for preset in Preset.all {
      <menus.MenuItem aria-label={preset.label} on.click={use_preset(preset)}>
        <span class="two-lines">{preset.label}<small class="muted">{preset.summary}</small></span>
      </menus.MenuItem>
    }
    <hr/>
    <menus.MenuItem aria-label="Start over" on.click={start_over()}>
      <span class="two-lines">
        "Start over"<small class="muted">"The first draft, and the first six customers"</small>
      </span>
    </menus.MenuItem>
  </menus.Menu>
}
