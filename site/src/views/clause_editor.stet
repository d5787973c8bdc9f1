// The form inside an open clause. Each change takes effect at once, so that the timelines follow.
import browser
import icons { Icon }
import widgets/range_slider { Range }
import ../desk { Field }
import ../rules/clause { Action, Clause, Days, Span, Trigger, max_attempts, max_days }
import ../rules/terms { Plan, Reason, Weekday }
import ../words/clause_words

pub view ClauseEditor(position: Size, clause: Clause, on.done) {
  var days: Days = clause.days

  fn set(next: Clause, field: Field? = none) { desk.set_clause(position, next, field: field) }

  <form class="editor" aria-label="Edit clause" on.submit={on.done()} on.keydown.escape={on.done()}>
    if clause.action.kind is not :retry {
      <label>
        "Action"
        <select value={clause.action} on.change={set(Clause { ..clause, action: value })}>
          for action in Action.all if action.kind == clause.action.kind {
            <option value={action.name}>{action.label}</option>
          }
        </select>
      </label>
    }
    <label>
      "When"
      <select value={clause.trigger} on.change={set(Clause { ..clause, trigger: value })}>
        for trigger in Trigger.all { <option value={trigger.name}>{trigger.label}</option> }
      </select>
    </label>
    <div class="pair">
      <label>
        if clause.trigger is :calendar { "Day" } else { "Days to wait" }
        <input
          type="number"
          min="0"
          max={max_days}
          required
          autofocus
          value={edit @days}
          on.input={set(Clause { ..clause, days: @days }, field: :days)}
        />
      </label>
      <label>
        "Then hold until"
        <select value={clause.weekday} on.change={set(Clause { ..clause, weekday: value })}>
          <option value="">"Any day"</option>
          for weekday in Weekday.all { <option value={weekday.name}>{weekday.label}</option> }
        </select>
      </label>
    </div>
    if clause.delay() != clause.days {
      <small class="muted">"A card is tried at most once a day, so this counts as 1."</small>
    }
    <fieldset class="choices">
      <legend>
        if clause.goes_by_renewal() { "Why the renewal failed" } else { "Latest failure" }
      </legend>
      for reason in Reason.all {
        <Choice
          label={reason.label}
          is_chosen={clause.reasons.has(reason)}
          on.toggle={set(Clause { ..clause, reasons: toggled(clause.reasons, reason, Reason.all) })}
        />
      }
    </fieldset>
    <fieldset class="choices">
      <legend>"Plan"</legend>
      for plan in Plan.all {
        <Choice
          label={plan.label}
          is_chosen={clause.plans.has(plan)}
          on.toggle={set(Clause { ..clause, plans: toggled(clause.plans, plan, Plan.all) })}
        />
      }
    </fieldset>
    <SpanField
      label="Attempts so far"
      words={clause_words.attempts(clause.attempts)}
      span={clause.attempts}
      least={1}
      most={max_attempts}
      on.slide={set(Clause { ..clause, attempts: value }, field: :attempts)}
    />
    if clause.trigger is not :calendar {
      <SpanField
        label="Days overdue"
        words={clause_words.overdue(clause.overdue)}
        span={clause.overdue}
        least={0}
        most={max_days}
        on.slide={set(Clause { ..clause, overdue: value }, field: :overdue)}
      />
    }
    <div class="row">
      <button type="button" class="ghost small" on.click={desk.remove_clause(position)}>
        <Icon name={icons.trash_2}/>
        "Delete"
      </button>
      <button type="button" class="ghost small" on.click={desk.add_clause(clause)}>
        <Icon name={icons.copy_plus}/>
        "Duplicate"
      </button>
      <button class="primary small end">"Done"</button>
    </div>
  </form>
}

fn toggled<T: Equal + Copy + Owned>(chosen: [T], item: T, all: [T]) -> List<T> {
  all.filter(other => chosen.has(other) != (other == item))
}

view Choice(label: Str, is_chosen: Bool, on.toggle) {
  <label><input type="checkbox" checked={is_chosen} on.change={on.toggle()}/>{label}</label>
}

fn thumbs(span: Span, least: Days, most: Days) -> Range {
  Range { low: span.from.clamp(least, most), high: (span.to else most).clamp(least, most) }
}

// The browser moves a thumb as soon as a finger lands, before it knows whether that finger is
// scrolling. So the clause only follows once the finger has lifted or gone sideways.
type Finger = undecided(id: Int, x: F64, y: F64) | scrolling

// A finger that has gone this many pixels further across than up or down isn't scrolling.
const drag_distance = 16.0

// The top of the slider stands for "no limit".
view SpanField(label: Str, words: Str, span: Span, least: Days, most: Days, on.slide: Span) {
  var range = thumbs(span, least, most)
  var finger: Finger? = none

  // A file may have limits that are beyond the slider, so an end that hasn't moved is kept.
  fn slide() {
    before = thumbs(span, least, most)
    from = if @range.low == before.low { span.from } else { @range.low }
    to: Days? = if @range.high == before.high {
      span.to
    } else if @range.high < most {
      @range.high
    } else {
      none
    }

    on.slide(Span { from, to })
  }

  fn press(event: PointerEvent) {
    is_finger = event.touch or event.pen
    @finger = if is_finger { :undecided(event.id, event.client_x, event.client_y) } else { none }
  }

  // A finger that lands while the page is already scrolling sends no pointerdown. The listener is
  // passive, or the slider could take a swipe that would have scrolled.
  fn watch_touches(element: HTMLElement) {
    element.on_touchstart(_ => if @finger is none { @finger = :scrolling }, passive: true)
  }

  fn follow_finger() {
    @finger = none
    slide()
  }

  fn move(event: PointerEvent) {
    some(:undecided(id, x, y)) = @finger else return
    (across, down) = ((event.client_x - x).abs(), (event.client_y - y).abs())
    if event.id == id and across - down >= drag_distance { follow_finger() }
  }

  fn put_back() {
    @finger = :scrolling
    @range = thumbs(span, least, most)
  }

  <div
    class="span-field"
    on.pointermove={move(event)}
    on.pointerup={if @finger is some(:undecided(_, _, _)) { follow_finger() }}
    on.pointercancel={if @finger is not none { put_back() }}
    on.touchend={if @finger == :scrolling { @finger = none }}
    on.touchcancel={@finger = none}
  >
    <span>{label}</span>
    <output>{words}</output>
    <range_slider.Slider
      aria-label={label}
      low_label="{label}, from"
      high_label="{label}, to"
      min={least}
      max={most}
      value={edit @range}
      on.mount={watch_touches(element)}
      on.pointerdown={press(event)}
      on.input={match @finger {
        none => slide()
        some(:scrolling) => put_back()
        some(:undecided(_, _, _)) => {}
      }}
    />
  </div>
}
