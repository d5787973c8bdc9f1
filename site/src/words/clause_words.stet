// Puts a clause into a billing manager's words.
import ../rules/clause { Clause, Kind, Span }
import ../rules/policy
import ../rules/terms { Plan, Reason }

pub fn days(count: Int) -> Text { count.with_noun("day", "days") }

// As in "Retry the card 3 days after a failed attempt".
pub fn sentence(clause: Clause) -> Text { "{clause.action.label} {timing(clause)}" }

// A sentence for each clause, with its conditions in brackets.
pub fn in_full(clauses: [Clause]) -> Text {
  sentences = clauses.map(clause => {
    limits = conditions(clause)
    if limits.is_empty() {
      "{sentence(clause)}."
    } else {
      "{sentence(clause)} ({limits.join("; ")})."
    }
  })

  sentences.join(" ")
}

// The clauses that are switched on, one to a line, for pasting into a ticket or an email.
pub fn as_document(clauses: [Clause]) -> Text {
  var text = "When a renewal fails:\n"
  for kind in Kind.all {
    for i, clause in clauses {
      if not clause.is_on or clause.action.kind != kind { continue }
      text.add("{tagged(clauses, i)}\n")
    }
  }

  text
}

// As in "C1. Suspend service on day 14 (Starter or Team)."
pub fn tagged(clauses: [Clause], position: Size) -> Text {
  "{policy.tag(clauses, position)}. {in_full(clauses[position..position + 1])}"
}

// The positions of the clauses that read like none of the others, in the order of their tags. Those
// that are switched off don't count, on either side, and one that's repeated is only given once.
pub fn only_in(clauses: [Clause], others: [Clause]) -> List<Size> {
  var seen = Set.of(others.filter(other => other.is_on).map(other => in_full([other])))
  var found = List<Size>()
  for position, clause in clauses {
    reading = in_full([clause])
    if not clause.is_on or seen.has(reading) { continue }
    seen.add(reading)
    found.push(position)
  }

  found.sorted_by(position => Int(clauses[position].action.kind))
}

pub fn timing(clause: Clause) -> Text {
  delay = clause.delay()
  event = if clause.trigger is :failure { "a failed attempt" } else { "a card change" }
  match (clause.trigger, clause.weekday) {
    (:calendar, none) => "on day {delay}"
    (:calendar, some(weekday)) => "on the first {weekday.label} from day {delay}"
    (_, none) if delay == 0 => "on the day of {event}"
    (_, none) => "{days(delay)} after {event}"
    (_, some(weekday)) if delay == 0 => "on the first {weekday.label} from {event}"
    (_, some(weekday)) if delay == 1 => "on the {weekday.label} after {event}"
    (_, some(weekday)) => "on the first {weekday.label} at least {days(delay)} after {event}"
  }
}

// A few words for each condition that leaves somebody out.
pub fn conditions(clause: Clause) -> List<Text> {
  var found = List<Text>()
  reasons = Reason.all.filter(reason => clause.reasons.has(reason))
  if reasons.size < Reason.all.size {
    whose = if clause.goes_by_renewal() { "Renewal failed: " } else { "" }
    found.push(whose + either(reasons.map(reason => "{reason.label}"), "No reason chosen"))
  }

  plans = Plan.all.filter(plan => clause.plans.has(plan))
  if plans.size < Plan.all.size {
    found.push(either(plans.map(plan => "{plan.label}"), "No plan chosen"))
  }

  if not is_any(clause.attempts, 1) { found.push(attempts(clause.attempts)) }
  if clause.trigger is not :calendar and not is_any(clause.overdue, 0) {
    found.push(overdue(clause.overdue))
  }

  found
}

fn either(choices: [Text], if_empty: Str) -> Text {
  if choices.is_empty() { if_empty } else { choices.join(" or ") }
}

fn is_any(span: Span, least: Int) -> Bool { span.from <= least and span.to is none }

pub fn attempts(span: Span) -> Text {
  if is_any(span, 1) { return "Any attempt" }
  to = span.to else return "Attempt {span.from} or later"
  if to == span.from { "Attempt {to}" } else { "Attempts {span.from} to {to}" }
}

pub fn overdue(span: Span) -> Text {
  if is_any(span, 0) { return "Any day" }
  to = span.to else return "{days(span.from)} overdue or more"
  if to == span.from { "{days(to)} overdue" } else { "{span.from} to {days(to)} overdue" }
}
