// The dialog in which a customer is scripted, with a preview of what the rules would do to them.
import icons { Icon }
import widgets/dialog
import ../bench { bench }
import ../desk { Subject }
import ../rules/customer { Cue, Customer, Move, Name, Payday, Step }
import ../rules/run { Run }
import ../rules/terms { Plan, Reason, Weekday }
import ../words/chart
import ../words/story_words
import ./grades { GradeNote }
import ./track { Track }

const newcomer = Customer { name: "New customer", plan: :team, reason: :no_funds }
const usual_step = Step { move: :good_card, days: 2, after: :any_notice }

pub view CustomerEditor(subject: Subject, on.add) {
  var draft = match subject {
    :newcomer => newcomer
    :sample(customer) => customer
    :existing(bookmark) => bookmark.customer
  }

  // This is kept apart from the draft, since it may be blank while it's being typed.
  var name: Text = if subject is :newcomer { "" } else { @draft.name }

  fn save() {
    valid_name = Name.of(@name.trim()) else return
    is_new = desk.open_position is none
    if desk.save_customer(Customer { ..@draft, name: valid_name }) and is_new { on.add() }
  }

  title = match subject {
    :newcomer => "Script a customer"
    :sample(_) => "From the stress test"
    :existing(_) => "Edit {@draft.name}"
  }

  // A square is picked for its two stories, which on a phone would be out of sight below the form,
  // or behind the keyboard.
  leads_with_preview = subject is :sample(_) and desk.in_force is not none

  <dialog.AlertDialog
    class="customer-dialog"
    aria-label={title}
    on.close={desk.edit_customer(none)}
  >
    <form on.submit={save()}>
      <h2 tabindex="-1" autofocus={leads_with_preview}>{title}</h2>
      if subject is :existing(_) and desk.open_position is none {
        <p class="alert warning" role="status">
          "Another tab has changed or removed this customer, so saving will add a new one."
        </p>
      }
      if leads_with_preview { <Preview customer={@draft}/> }
      <div class="fields">
        <label>
          "Name" <input required autofocus={not leads_with_preview} value={edit @name}/>
        </label>
        <Circumstances draft={edit @draft}/>
      </div>
      <Steps steps={edit @draft.steps}/>
      if not leads_with_preview { <Preview customer={@draft}/> }
      <footer>
        if desk.open_position is some(position) {
          <button type="button" class="ghost remove" on.click={desk.remove_customer(position)}>
            <Icon name={icons.trash_2}/>
            "Remove"
          </button>
        }
        <button type="button" on.click={desk.edit_customer(none)}>"Cancel"</button>
        <button class="primary" disabled={@name.is_blank()}>
          if subject is :sample(_) { "Add to the timelines" } else { "Save" }
        </button>
      </footer>
    </form>
  </dialog.AlertDialog>
}

view Circumstances(edit draft: Customer) {
  <label>
    "Plan"
    <select value={edit @draft.plan}>
      for plan in Plan.all {
        <option value={plan.name}>"{plan.label}, ${plan.dollars.with_commas()}"</option>
      }
    </select>
  </label>
  <label>
    "Renewal fails for"
    <select value={edit @draft.reason}>
      for reason in Reason.all { <option value={reason.name}>{reason.label}</option> }
    </select>
  </label>
  <label>
    "Renewal falls on"
    <select value={edit @draft.due_on}>
      for weekday in Weekday.all { <option value={weekday.name}>{weekday.label}</option> }
    </select>
  </label>
  <label>
    "Gets paid"
    <select value={edit @draft.payday}>
      for payday in Payday.all { <option value={payday.name}>{payday.label}</option> }
    </select>
  </label>
  if @draft.payday is not :unpaid {
    <label>
      "Days the money lasts"
      <input type="number" min="1" max="7" required value={edit @draft.money_days}/>
    </label>
  }
}

view Steps(edit steps: List<Step>) {
  <section class="steps" aria-label="What they do" tabindex="-1">
    <h3>"What they do"</h3>
    if @steps.is_empty() { <p class="muted">"Nothing. They never respond."</p> }
    for i, _ in @steps key i {
      <div class="step">
        <select aria-label="Step {i + 1}, move" value={edit @steps[i].move}>
          for move in Move.all { <option value={move.name}>{move.label}</option> }
        </select>
        <input
          type="number"
          min="1"
          max="60"
          required
          aria-label="Step {i + 1}, days"
          value={edit @steps[i].days}
        />
        <span>"days after"</span>
        <select aria-label="Step {i + 1}, after" value={edit @steps[i].after}>
          for cue in Cue.all { <option value={cue.name}>{cue.label}</option> }
        </select>
        <button
          type="button"
          class="ghost icon"
          aria-label="Delete step {i + 1}"
          on.click={_ = @steps.remove(i)}
        >
          <Icon name={icons.x}/>
        </button>
      </div>
    }
    <button type="button" class="small" on.click={@steps.push(usual_step)}>
      <Icon name={icons.plus}/>
      "Add a step"
    </button>
  </section>
}

// Unlike a timeline, it shows both stories even if they're Same.
view Preview(customer: Customer) {
  live alone = bench([customer])
  live trial = @alone.trials[0]
  live axis = chart.axis_for(
    if @trial.baseline is some(it) { [@trial.run.story, it.run.story] } else { [@trial.run.story] }
  )

  label = if @trial.baseline is none { "Under your rules" } else { "Draft" }

  <section class="preview" aria-label="Preview">
    if @trial.comparison() is some(comparison) { <GradeNote comparison={comparison}/> }
    <Outcome label={label} played={@trial.run}/>
    <Track story={@trial.run.story} axis={@axis} clauses={desk.clauses}/>
    if @trial.baseline is some(before) {
      <div class="as-in-force">
        <Outcome label="In force" played={before.run}/>
        <Track story={before.run.story} axis={@axis} clauses={before.clauses} is_in_force={true}/>
      </div>
    }
  </section>
}

view Outcome(label: Str, played: Run) {
  <div class="row">
    <h3>"{label}: {story_words.outcome(played.story.invoice)}"</h3>
    for i, flag in played.flags key i {
      <span class="badge danger">{flag.kind().title}</span>
    }
  </div>
}
