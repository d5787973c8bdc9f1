import icons { Icon }
import widgets/menus
import widgets/toasts
import ../desk
import ../rules/examples { Preset }

pub fn use_preset(preset: Preset) {
  desk.replace_clauses(preset.clauses())
  toasts.show("Switched to “{preset.label}”. Undo brings back the rules that you had.")
}

pub view PresetMenu() {
  <menus.Menu class="small">
    view label() { "Examples" <Icon name={icons.chevron_down}/> }
    for preset in Preset.all {
      <menus.MenuItem aria-label={preset.label} on.click={use_preset(preset)}>
        <span class="two-lines">{preset.label}<small class="muted">{preset.summary}</small></span>
      </menus.MenuItem>
    }
  </menus.Menu>
}
