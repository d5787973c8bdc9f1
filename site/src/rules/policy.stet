// A policy is a list of clauses. Every clause that applies is followed, so their order only
// decides what they're called.
import ./clause { Clause }

// A short name such as "N2", for the second of the notices.
pub fn tag(clauses: [Clause], position: Size) -> Text {
  kind = clauses[position].action.kind
  "{kind.letter}{clauses[..position].count(clause => clause.action.kind == kind) + 1}"
}
