// One customer, and how things turned out for them.
import icons { Icon }
import widgets/toasts
import ../desk
import ../playback
import ../rules/clause { Clause }
import ../rules/fixes
import ../rules/flags { Flag }
import ../rules/run { Run }
import ../rules/story { Story, play }
import ../words/clause_words
import ../words/story_words
import ./diary { Diary }
import ./track { Track }

pub view Lane(position: Size, run: Run) {
  var shows_diary = false

  live story: Story = if playback.day is some(day) {
    play(desk.clauses, run.story.customer, last_day: day)
  } else {
    run.story
  }

  customer = run.story.customer
  invoice = @story.invoice

  <article id="lane-{position}" class="lane" aria-label={customer.name} tabindex="-1">
    <header class="who">
      <h3>{customer.name}</h3>
      <span class="outcome {invoice.status.name}">
        if playback.day is none {
          {story_words.outcome(invoice)}
        } else {
          {story_words.so_far(invoice)}
        }
      </span>
      <p class="case">
        "{customer.plan.label} · {customer.reason.label} on a {customer.due_on.label}"
      </p>
      <p class="script">{story_words.script(customer)}</p>
      <div class="lane-buttons">
        <button
          class="link"
          aria-expanded={@shows_diary}
          on.click={@shows_diary = not @shows_diary}
        >
          "Day by day"
        </button>
        <button
          class="link"
          aria-label="Edit {customer.name}"
          on.click={desk.edit_customer(:existing(position, customer))}
        >
          "Edit"
        </button>
      </div>
    </header>
    <div class="happenings">
      <Track story={@story} axis={playback.axis} clauses={desk.clauses} today={playback.day}/>
      for i, flag in run.flags key i { <FlagNote flag={flag} run={run}/> }
      if @shows_diary { <Diary story={@story}/> }
    </div>
  </article>
}

view FlagNote(flag: Flag, run: Run) {
  live fix = fixes.suggest(desk.clauses, run, flag, desk.warning_days)

  <div class="flag" class.minor={flag is :card_never_tried(_)}>
    <Icon name={icons.flag}/>
    <p>
      <strong>"{story_words.flag_title(flag)}."</strong>
      " {story_words.flag_detail(flag, run.story.invoice)}"
    </p>
    if @fix is some(added) {
      <button class="small fix" data-tip={clause_words.in_full(added)} on.click={apply(added)}>
        <Icon name={icons.wand_sparkles}/>
        "Add a {added.map(clause => clause.action.noun[..]).join(" and a ")}"
      </button>
    }
  </div>
}

fn apply(added: [Clause]) {
  if not desk.add_clauses(added) { return }
  toasts.show("Added: {clause_words.in_full(added)}", kind: :success)
}
