// One customer, and how things turned out for them.
import icons { Icon }
import ../desk
import ../rules/flags { Flag }
import ../rules/run { Run }
import ../words/chart { Axis }
import ../words/story_words
import ./track { Track }

pub view Lane(run: Run, axis: Axis) {
  customer = run.story.customer
  invoice = run.story.invoice

  <article class="lane" aria-label={customer.name}>
    <header class="who">
      <h3>{customer.name}</h3>
      <span class="outcome {invoice.status.name}">{story_words.outcome(invoice)}</span>
      <p class="case">
        "{customer.plan.label} · {customer.reason.label} on a {customer.due_on.label}"
      </p>
      <p class="script">{story_words.script(customer)}</p>
    </header>
    <div class="happenings">
      <Track story={run.story} axis={axis} clauses={desk.clauses}/>
      for i, flag in run.flags key i { <FlagNote flag={flag} run={run}/> }
    </div>
  </article>
}

view FlagNote(flag: Flag, run: Run) {
  <div class="flag" class.minor={flag is :card_never_tried(_)}>
    <Icon name={icons.flag}/>
    <p>
      <strong>"{story_words.flag_title(flag)}."</strong>
      " {story_words.flag_detail(flag, run.story.invoice)}"
    </p>
  </div>
}
