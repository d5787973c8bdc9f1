// The policy, as a card for each clause.
import icons { Icon }
import ../bench
import ../desk
import ../rules/clause { Clause, Kind }
import ../rules/policy
import ../spotlight
import ../words/clause_words
import ./clause_editor { ClauseEditor }

table when_empty(kind: Kind) -> Str {
  :retry   => "A card that fails is never tried again."
  :notice  => "Customers are never told."
  :cut_off => "Service never stops, and no invoice is closed."
}

pub view ClauseList() {
  for kind in Kind.all {
    <section class="clause-group" aria-label={kind.label} tabindex="-1">
      <header>
        <h3>{kind.label}</h3>
        <button class="ghost small" on.click={desk.add_clause(policy.usual_clause(kind))}>
          <Icon name={icons.plus}/>
          "Add a {kind.noun}"
        </button>
      </header>
      if not desk.clauses.any(clause => clause.action.kind == kind) {
        <p class="none-yet">{when_empty(kind)}</p>
      }
      <ul>
        for position, clause in desk.clauses key position {
          if clause.action.kind == kind { <ClauseCard position={position} clause={clause}/> }
        }
      </ul>
    </section>
  }
}

view ClauseCard(position: Size, clause: Clause) {
  live tag = policy.tag(desk.clauses, position)
  live is_open = desk.open_clause == position
  live is_idle = clause.is_on and not bench.timelines.runs.any(run => run.involves(position))

  fn close() {
    desk.close_clause()
    Window.focus("clause-{position}")
  }

  <li class="clause" class.open={@is_open} class.off={not clause.is_on}>
    <div
      class="clause-head"
      on.pointerenter={spotlight.hover(position)}
      on.pointerleave={spotlight.hover(none)}
    >
      <button
        id="clause-{position}"
        class="plain clause-summary"
        aria-expanded={@is_open}
        on.click={if @is_open { close() } else { desk.open(position) }}
      >
        <span class="tag {clause.action.kind.name}">{@tag}</span>
        <ClauseWords clause={clause} is_idle={@is_idle}/>
      </button>
      <input
        type="checkbox"
        role="switch"
        aria-label="Follow {@tag}"
        checked={clause.is_on}
        on.change={desk.set_clause(position, Clause { ..clause, is_on: checked })}
      />
    </div>
    if @is_open {
      <ClauseEditor position={position} clause={clause} on.done={close()}/>
    }
  </li>
}

pub view ClauseWords(clause: Clause, is_idle: Bool = false) {
  <span class="clause-words">
    <span class="sentence">
      <strong>{clause.action.label}</strong>
      " {clause_words.timing(clause)}"
    </span>
    <span class="conditions">
      for condition in clause_words.conditions(clause) { <span>{condition}</span> }
    </span>
    if is_idle {
      <small class="idle">"Does nothing for the customers on the timelines"</small>
    }
  </span>
}
