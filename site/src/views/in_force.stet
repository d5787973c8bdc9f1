// The copy of the rules that the draft is compared with.
import icons { Icon }
import widgets/toasts
import ../desk
import ../rules/clause { Clause, Kind }
import ../rules/policy
import ../words/clause_words
import ./clause_list { ClauseWords }

fn mark() {
  if not desk.mark_in_force() { return }
  toasts.show("These are now the rules in force. Edit your draft to see who gains and who loses.")
}

fn go_back(in_force: [Clause]) {
  if not desk.replace_clauses(in_force) { return }
  toasts.show("Your draft is now the same as the rules in force.")
}

fn stop_comparing() {
  if desk.stop_comparing() { Window.focus("mark-in-force") }
}

pub view InForce() {
  <section class="in-force" aria-label="Rules in force" tabindex="-1">
    <header>
      <h3>"Rules in force"</h3>
      <button id="mark-in-force" class="small" on.click={mark()}>
        <Icon name={icons.stamp}/>
        "Mark as in force"
      </button>
    </header>
    if desk.in_force is some(in_force) {
      <Changes in_force={in_force} draft={desk.clauses}/>
      <details class="copy">
        <summary>"Read the rules in force"</summary>
        if in_force.is_empty() { <p>"They have no clauses."</p> }
        <ul>
          for kind in Kind.all {
            for position, clause in in_force key position {
              if clause.action.kind == kind { <ClauseLine clauses={in_force} position={position}/> }
            }
          }
        </ul>
      </details>
      <div class="row">
        <button class="small" on.click={go_back(in_force)}>"Go back to the rules in force"</button>
        <button class="small ghost" on.click={stop_comparing()}>"Stop comparing"</button>
      </div>
    } else {
      <p>"Keep a copy of these rules, to see whom your next change helps and hurts."</p>
    }
  </section>
}

view Changes(in_force: [Clause], draft: [Clause]) {
  live added = clause_words.only_in(draft, in_force)
  live removed = clause_words.only_in(in_force, draft)

  if @added.is_empty() and @removed.is_empty() { <p>"No clause is added or removed."</p> }
  if not @added.is_empty() {
    <section class="change added">
      <h4>
        <Icon name={icons.plus}/>"{@added.size.with_noun("clause", "clauses")} added in the draft"
      </h4>
      <ul>
        for position in @added { <ClauseLine clauses={draft} position={position}/> }
      </ul>
    </section>
  }
  if not @removed.is_empty() {
    <section class="change removed">
      <h4>
        <Icon name={icons.minus}/>
        "{@removed.size.with_noun("clause", "clauses")} removed in the draft"
      </h4>
      <ul>
        for position in @removed { <ClauseLine clauses={in_force} position={position}/> }
      </ul>
    </section>
  }
}

view ClauseLine(clauses: [Clause], position: Size) {
  clause = clauses[position]

  <li class.off={not clause.is_on}>
    <span class="tag {clause.action.kind.name}">{policy.tag(clauses, position)}</span>
    <ClauseWords clause={clause}/>
    if not clause.is_on { <span class="badge">"Off"</span> }
  </li>
}
