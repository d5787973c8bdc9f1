// A policy is a list of clauses. Every clause that applies is followed, so their order only
// decides what they're called.
import ./clause { Clause, Kind, Span }

// A short name such as "N2", for the second of the notices.
pub fn tag(clauses: [Clause], position: Size) -> Text {
  kind = clauses[position].action.kind
  "{kind.letter}{clauses[..position].count(clause => clause.action.kind == kind) + 1}"
}

// What a new clause says until it's edited.
pub fn usual_clause(kind: Kind) -> Clause {
  match kind {
    :retry => Clause {
      action: :retry,
      trigger: :failure,
      days: 2,
      attempts: Span { from: 1, to: 3 },
    }
    :notice => Clause { action: :remind, trigger: :calendar, days: 7 }
    :cut_off => Clause { action: :suspend, trigger: :calendar, days: 21 }
  }
}
