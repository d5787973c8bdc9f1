// The policy, as a card for each clause.
import ../desk
import ../rules/clause { Clause, Kind }
import ../rules/policy
import ../words/clause_words

pub view ClauseList() {
  for kind in Kind.all {
    <section class="clause-group" aria-label={kind.label}>
      <header><h3>{kind.label}</h3></header>
      <ul>
        for position, clause in desk.clauses key position {
          if clause.action.kind == kind { <ClauseCard position={position} clause={clause}/> }
        }
      </ul>
    </section>
  }
}

view ClauseCard(position: Size, clause: Clause) {
  <li class="clause">
    <div class="clause-summary">
      <span class="tag {clause.action.kind.name}">{policy.tag(desk.clauses, position)}</span>
      <span class="clause-words">
        <span class="sentence">
          <strong>{clause.action.label}</strong>
          " {clause_words.timing(clause)}"
        </span>
        <span class="conditions">
          for condition in clause_words.conditions(clause) { <span>{condition}</span> }
        </span>
      </span>
    </div>
  </li>
}
