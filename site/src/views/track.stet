// One story, drawn along the axis of days overdue.
import icons { Icon }
import ../rules/clause { Clause }
import ../rules/policy
import ../rules/story { Story }
import ../spotlight
import ../words/beats { Beat, State, Symbol, beats }
import ../words/chart { Axis, Mark, Standing, Width }

pub view Track(
  story: Story,
  axis: Axis,
  clauses: [Clause],
  today: Size? = none,
  is_in_force: Bool = false,
) {
  live marks = chart.marks(beats(story), axis)
  live highest = Width.all.map(width => @marks.map(mark => mark.tier(width)).max() else 0)
  day_width = axis.day_width()

  <div
    class="track"
    style.--days={axis.last_day + 1}
    role="group"
    aria-label="Timeline {if is_in_force { "in force " } else { "" }}for {story.customer.name}"
  >
    <div
      class="plot"
      style.--narrow={@highest[0]}
      style.--medium={@highest[1]}
      style.--wide={@highest[2]}
    >
      for day in axis.ticks() { <span class="week-line" style.left="{axis.at(day)}%"></span> }
      for day in 0..=axis.last_day if story.customer.due_on.plus(day) is :friday {
        <span class="friday" aria-hidden="true" style.left="{axis.at(day)}%">"Fri"</span>
      }
      for day in story.good_days if day <= axis.last_day {
        <span
          class="good-day"
          data-tip="Day {day}: the card would have been accepted"
          style.left="{F64(day) * day_width}%"
          style.width="{day_width}%"
        ></span>
      }
      for stretch in chart.stretches(story.invoice, axis) key stretch.standing {
        <span
          class="stretch {stretch.standing.name}"
          style.left="{axis.at(stretch.from)}%"
          style.width="{F64(stretch.to - stretch.from) * day_width}%"
        ></span>
      }
      if today is some(day) { <span class="today" style.left="{axis.at(day)}%"></span> }
      for i, mark in @marks key i {
        <PlacedMark
          mark={mark}
          axis={axis}
          tip={tip(mark.beat, story, clauses)}
          can_light={not is_in_force}
        />
      }
      if story.invoice.days_overdue > axis.last_day {
        <span class="goes-on" role="img" aria-label="Still overdue" data-tip="Still overdue">
          <Icon name={icons.chevrons_right}/>
        </span>
      }
    </div>
  </div>
}

fn tip(beat: Beat, story: Story, clauses: [Clause]) -> Text {
  source = beat.clause.map(position => " ({policy.tag(clauses, position)})") else ""
  "Day {beat.day}, {story.customer.due_on.plus(beat.day).label}. {beat.text}{source}"
}

view PlacedMark(mark: Mark, axis: Axis, tip: Str, can_light: Bool) {
  <span
    class="mark {mark.beat.symbol.row.name}-row"
    class.squeezed={mark.is_squeezed and mark.beat.symbol is :declined}
    class.lit={can_light and mark.beat.clause is some(clause) and clause == spotlight.clause}
    role="img"
    aria-label={tip}
    data-tip={tip}
    style.left="{axis.at(mark.beat.day)}%"
    style.margin-left="{(2 * mark.place + 1 - mark.crowd) * 7}px"
    style.--narrow={mark.tier(:narrow)}
    style.--medium={mark.tier(:medium)}
    style.--wide={mark.tier(:wide)}
  >
    <Glyph symbol={mark.beat.symbol} state={mark.beat.state}/>
  </span>
}

pub view Glyph(symbol: Symbol, state: State = :happened) {
  icon = match symbol {
    :declined => icons.x
    :paid => icons.check
    :blocked => icons.ban
    :retry => icons.rotate_cw
    :remind => icons.mail
    :ask_for_card => icons.mail_question_mark
    :warn => icons.triangle_alert
    :suspend => icons.pause
    :write_off => icons.power
    :new_card => icons.credit_card
    :call_bank => icons.phone
    :close_card => icons.scissors
  }

  <span class="glyph is-{symbol.name} {state.name}"><Icon name={icon}/></span>
}

pub view Legend() {
  <ul class="legend" aria-label="Key">
    for symbol in Symbol.all if symbol is not :retry {
      <li><Glyph symbol={symbol}/>{symbol.label}</li>
    }
    <li><Glyph symbol={:retry} state={:pending}/>"Scheduled"</li>
    <li><Glyph symbol={:retry} state={:canceled}/>"Canceled"</li>
    for standing in Standing.all {
      <li><span class="stretch {standing.name}"></span>{standing.label}</li>
    }
    <li><span class="good-day"></span>"Card would work"</li>
  </ul>
}
