// One customer, and how things turned out for them.
import icons { Icon }
import widgets/toasts
import ../desk
import ../playback
import ../rules/bookmark { Bookmark }
import ../rules/clause { Clause }
import ../rules/fallout { fallout }
import ../rules/fixes
import ../rules/flags { Flag }
import ../rules/run { Run }
import ../rules/story { Story }
import ../rules/trial { Trial }
import ../words/clause_words
import ../words/comparison_words
import ../words/story_words
import ./diary { Diaries }
import ./grades { GradeNote }
import ./track { Track }

fn standing(story: Story, day: Size?) -> Text {
  if day is none { story_words.outcome(story.invoice) } else { story_words.so_far(story.invoice) }
}

pub view Lane(position: Size, trial: Trial) {
  var shows_diary = false

  live story = playback.so_far(trial.run, desk.clauses)

  run = trial.run
  customer = run.story.customer
  invoice = @story.invoice
  second_timeline = trial.second_timeline()

  <article id="lane-{position}" class="lane" aria-label={customer.name} tabindex="-1">
    <header class="who">
      <h3>{customer.name}</h3>
      <span class="outcome {invoice.status.name}">{standing(@story, playback.day)}</span>
      <p class="case">
        "{customer.plan.label} · {customer.reason.label} on a {customer.due_on.label}"
      </p>
      <p class="script">{story_words.script(customer)}</p>
      <div class="lane-buttons">
        <button
          class="link"
          aria-expanded={@shows_diary}
          on.click={@shows_diary = not @shows_diary}
        >
          "Day by day"
        </button>
        <button
          class="link"
          aria-label="Edit {customer.name}"
          on.click={desk.edit_customer(:existing(Bookmark(desk.customers, position)))}
        >
          "Edit"
        </button>
      </div>
    </header>
    <div class="happenings">
      if trial.comparison() is some(comparison) { <GradeNote comparison={comparison}/> }
      if second_timeline is not none { <h4><b>"Draft:"</b>" {standing(@story, playback.day)}"</h4> }
      <Track story={@story} axis={playback.axis} clauses={desk.clauses} today={playback.day}/>
      if second_timeline is some(baseline) {
        <TimelineInForce clauses={baseline.clauses} run={baseline.run}/>
        if not run.flags.is_empty() { <h4><b>"Flags under the draft"</b></h4> }
      }
      for i, flag in run.flags key i { <FlagNote flag={flag} run={run}/> }
      if @shows_diary { <Diaries draft={@story} baseline={trial.baseline}/> }
    </div>
  </article>
}

view TimelineInForce(clauses: [Clause], run: Run) {
  live story = playback.so_far(run, clauses)

  <div class="as-in-force">
    <h4><b>"In force:"</b>" {standing(@story, playback.day)}"</h4>
    <Track
      story={@story}
      axis={playback.axis}
      clauses={clauses}
      today={playback.day}
      is_in_force={true}
    />
  </div>
}

view FlagNote(flag: Flag, run: Run) {
  live fix = fixes.suggest(desk.clauses, run, flag, desk.warning_days)

  <div class="flag" class.minor={flag.kind().is_minor}>
    <Icon name={icons.flag}/>
    <p>
      <strong>"{flag.kind().title}."</strong>
      " {story_words.flag_detail(flag, run.story.invoice)}"
    </p>
    if @fix is some(added) {
      <button class="small fix" data-tip={clause_words.in_full(added)} on.click={apply(added)}>
        <Icon name={icons.wand_sparkles}/>
        "Add a {added.map(clause => clause.action.noun[..]).join(" and a ")}"
      </button>
    }
  </div>
}

fn apply(added: [Clause]) {
  hurt = fallout(desk.workspace, added)
  if not desk.add_clauses(added) { return }
  toasts.show(
    "Added: {clause_words.in_full(added)} {comparison_words.losses(hurt, desk.customers.size)}",
    kind: if hurt.is_harmless() { :success } else { :warning },
    duration: 10s,
  )
}
