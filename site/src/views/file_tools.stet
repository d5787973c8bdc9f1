// Takes the work out of the page, and brings it back.
import browser
import icons { Icon }
import json
import uploads
import widgets/menus
import widgets/toasts
import ../desk
import ../rules/workspace { Workspace }
import ../words/clause_words
import ../words/report { report }

action open_file(file: File) {
  queue if running

  text = await Files.read_text(file) else ""
  opened = Workspace.from_file(text) catch e {
    return toasts.show(
      "That isn't a file of retry rules, so nothing has changed. {e.public_message()}",
      kind: :error,
    )
  }

  if not desk.replace_workspace(opened) { return }
  toasts.show("Opened. Undo brings back what you had.", kind: :success)
}

action copy_rules() {
  skip if running

  await copy_out(clause_words.as_document(desk.clauses), "rules", "are")
}

action copy_comparison() {
  skip if running

  text = report(desk.workspace) else return
  await copy_out(text, "comparison", "is")
}

// Puts text on the clipboard, and says whether that worked. The verb has to agree with the noun.
fn copy_out(text: Text, noun: Str, verb: Str) {
  if await Clipboard.write(text) {
    toasts.show("The {noun} {verb} on the clipboard.", kind: :success)
  } else {
    toasts.show("This browser wouldn't copy the {noun}.", kind: :error)
  }
}

fn download() {
  Files.download(File([json.pretty(json.encode(desk.workspace))], "retry-rules.json"))
}

pub view FileTools() {
  <uploads.FileButton
    class="ghost"
    aria-label="Open"
    accept=".json"
    multiple={false}
    on.files={for file in value { open_file(file) }}
  >
    <Icon name={icons.folder_open}/>
    <span class="wide-only">"Open"</span>
  </uploads.FileButton>
  <menus.Menu class="ghost" aria-label="Export">
    view label() {
      <Icon name={icons.download}/>
      <span class="wide-only">"Export"</span>
    }
    <menus.MenuItem on.click={download()}>"Download rules and customers"</menus.MenuItem>
    <menus.MenuItem on.click={copy_rules()}>"Copy the rules as text"</menus.MenuItem>
    if desk.in_force is not none {
      <menus.MenuItem on.click={copy_comparison()}>"Copy the comparison as text"</menus.MenuItem>
    }
  </menus.Menu>
}
