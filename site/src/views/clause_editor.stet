// The form inside an open clause. Each change takes effect at once, so that the timelines follow.
import icons { Icon }
import ../desk { Field }
import ../rules/clause { Action, Clause, Days, Trigger, max_attempts, max_days }
import ../rules/terms { Plan, Reason, Weekday }
import ../words/clause_words
import ./span_field { SpanField }

pub view ClauseEditor(position: Size, clause: Clause, on.done) {
  var days: Days = clause.days

  fn set(next: Clause, field: Field? = none) { desk.set_clause(position, next, field: field) }

  <form class="editor" aria-label="Edit clause" on.submit={on.done()} on.keydown.escape={on.done()}>
    if clause.action.kind is not :retry {
      <label>
        "Action"
        <select value={clause.action} on.change={set(Clause { ..clause, action: value })}>
          for action in Action.all if action.kind == clause.action.kind {
            <option value={action.name}>{action.label}</option>
          }
        </select>
      </label>
    }
    <label>
      "When"
      <select value={clause.trigger} on.change={set(Clause { ..clause, trigger: value })}>
        for trigger in Trigger.all { <option value={trigger.name}>{trigger.label}</option> }
      </select>
    </label>
    <div class="pair">
      <label>
        if clause.trigger is :calendar { "Day" } else { "Days to wait" }
        <input
          type="number"
          min="0"
          max={max_days}
          required
          autofocus
          value={edit @days}
          on.input={set(Clause { ..clause, days: @days }, field: :days)}
        />
      </label>
      <label>
        "Then hold until"
        <select value={clause.weekday} on.change={set(Clause { ..clause, weekday: value })}>
          <option value="">"Any day"</option>
          for weekday in Weekday.all { <option value={weekday.name}>{weekday.label}</option> }
        </select>
      </label>
    </div>
    if clause.delay() != clause.days {
      <small class="muted">"A card is tried at most once a day, so this counts as 1."</small>
    }
    <fieldset class="choices">
      <legend>
        if clause.goes_by_renewal() { "Why the renewal failed" } else { "Latest failure" }
      </legend>
      for reason in Reason.all {
        <Choice
          label={reason.label}
          is_chosen={clause.reasons.has(reason)}
          on.toggle={set(Clause { ..clause, reasons: toggled(clause.reasons, reason, Reason.all) })}
        />
      }
    </fieldset>
    <fieldset class="choices">
      <legend>"Plan"</legend>
      for plan in Plan.all {
        <Choice
          label={plan.label}
          is_chosen={clause.plans.has(plan)}
          on.toggle={set(Clause { ..clause, plans: toggled(clause.plans, plan, Plan.all) })}
        />
      }
    </fieldset>
    <SpanField
      label="Attempts so far"
      words={clause_words.attempts(clause.attempts)}
      span={clause.attempts}
      least={1}
      most={max_attempts}
      on.slide={set(Clause { ..clause, attempts: value }, field: :attempts)}
    />
    if clause.trigger is not :calendar {
      <SpanField
        label="Days overdue"
        words={clause_words.overdue(clause.overdue)}
        span={clause.overdue}
        least={0}
        most={max_days}
        on.slide={set(Clause { ..clause, overdue: value }, field: :overdue)}
      />
    }
    <div class="row">
      <button type="button" class="ghost small" on.click={desk.remove_clause(position)}>
        <Icon name={icons.trash_2}/>
        "Delete"
      </button>
      <button type="button" class="ghost small" on.click={desk.add_clause(clause)}>
        <Icon name={icons.copy_plus}/>
        "Duplicate"
      </button>
      <button class="primary small end">"Done"</button>
    </div>
  </form>
}

fn toggled<T: Equal + Copy + Owned>(chosen: [T], item: T, all: [T]) -> List<T> {
  all.filter(other => chosen.has(other) != (other == item))
}

view Choice(label: Str, is_chosen: Bool, on.toggle) {
  <label><input type="checkbox" checked={is_chosen} on.change={on.toggle()}/>{label}</label>
}
