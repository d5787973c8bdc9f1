// How a customer fares under the draft, against how they fare under the rules in force.
import ./clause { Clause }
import ./customer { Customer }
import ./flags { WarningDays, is_cut_off_unwarned }
import ./run { Run, run }

// One of these is a loss if only the draft does it to a customer, and a gain if only the rules in
// force do.
pub type Harm = unpaid | unwarned | overdue_forever | card_never_tried | suspended_first

// `concern` is how much a customer with this grade needs looking at, as it is for a Verdict.
pub table Grade | label: Str | concern: Int {
  better        | "Better"   | 2
  worse         | "Worse"    | 4
  mixed         | "Mixed"    | 3
  changed       | "Changed"  | 1
  same          | "Same"     | 0
}

// Only `compare` makes one, so the page can't show a grade that hides a loss.
pub type Comparison {
  pub readonly grade: Grade,
  pub readonly gains: List<Harm>,
  pub readonly losses: List<Harm>,
}
  claim (@grade is :worse | :mixed) == not @losses.is_empty()
  claim (@grade is :better | :mixed) == not @gains.is_empty()

pub fn Comparison.has_loss(self) -> Bool { not @losses.is_empty() }

// `before` is the run under the rules in force, and `after` is the run under the draft.
pub fn compare(before: Run, after: Run) -> Comparison {
  require before.story.customer == after.story.customer
  claim every harm: Harm { result.losses.has(harm) == is_loss(harm, before, after) }
  claim every harm: Harm { result.gains.has(harm) == is_loss(harm, after, before) }
  claim (result.grade is :same)
    == (result.gains.is_empty() and result.losses.is_empty() and is_one_story(before, after))

  gains = harms_only_in(before, after)
  losses = harms_only_in(after, before)
  grade: Grade = match (gains.is_empty(), losses.is_empty()) {
    (false, true) => :better
    (true, false) => :worse
    (false, false) => :mixed
    (true, true) => if has_same_events(before, after) { :same } else { :changed }
  }

  Comparison { grade, gains, losses }
}

fn harms_only_in(played: Run, other: Run) -> List<Harm> {
  Harm.all.filter(
    harm => suffers(played, harm)
      and not suffers(other, harm)
      and (harm is not :suspended_first or (played.is_paid() and other.is_paid()))
  )
}

fn suffers(played: Run, harm: Harm) -> Bool {
  match harm {
    :unpaid => not played.is_paid()
    :unwarned => played.flags.any(flag => flag is :unwarned(_, _))
    :overdue_forever => played.flags.has(:overdue_forever)
    :card_never_tried => played.flags.any(flag => flag is :card_never_tried(_))
    :suspended_first => played.story.invoice.is_suspended
  }
}

// What a customer does in private follows from the log, so the two logs are all there is to
// compare.
fn has_same_events(a: Run, b: Run) -> Bool {
  (first, second) = (a.story.invoice.log[..], b.story.invoice.log[..])
  if first.size != second.size { return false }
  for i, entry in first {
    if entry.day != second[i].day or entry.event != second[i].event { return false }
  }

  true
}

spec fn pays(played: Run) -> Bool {
  played.story.invoice.log.any(entry => entry.event is :charged(_) | :transferred)
}

spec fn is_suspended(played: Run) -> Bool {
  played.story.invoice.log.any(entry => entry.event is :suspended)
}

spec fn is_loss(harm: Harm, before: Run, after: Run) -> Bool {
  match harm {
    :unpaid => pays(before) and not pays(after)
    :unwarned => after.flags.any(it => it is :unwarned(_, _))
      and not before.flags.any(it => it is :unwarned(_, _))
    :overdue_forever => after.flags.has(:overdue_forever) and not before.flags.has(:overdue_forever)
    :card_never_tried => after.flags.any(it => it is :card_never_tried(_))
      and not before.flags.any(it => it is :card_never_tried(_))
    :suspended_first =>
      pays(before) and pays(after) and is_suspended(after) and not is_suspended(before)
  }
}

// The same things happen on the same days, whichever clauses were behind them.
spec fn is_one_story(a: Run, b: Run) -> Bool {
  (first, second) = (a.story.invoice.log, b.story.invoice.log)
  first.size == second.size and every i in 0..first.size {
    first[i].day == second[i].day and first[i].event == second[i].event
  }
}

// The harm: a change is approved because someone whom it hurts looked no worse off.
pub proof fn nobody_is_hurt_unseen(
  in_force: [Clause],
  draft: [Clause],
  customer: Customer,
  warning_days: WarningDays,
) {
  spec before = run(in_force, customer, warning_days)
  spec after = run(draft, customer, warning_days)
  claim if compare(before, after).grade is :better | :changed | :same {
    (was, now) = (before.story.invoice, after.story.invoice)
    (was.status is not :paid or now.status is :paid)
      and (was.status is :overdue or now.status is not :overdue)
      and (is_cut_off_unwarned(was.log, warning_days)
        or not is_cut_off_unwarned(now.log, warning_days))
      and (was.status is not :paid or was.is_suspended or not now.is_suspended)
  }
}

pub proof fn swapping_swaps_gains_with_losses(a: Run, b: Run) {
  require a.story.customer == b.story.customer

  claim compare(a, b).gains == compare(b, a).losses
  claim compare(b, a).grade == match compare(a, b).grade {
    :better => :worse
    :worse => :better
    other => other
  }
}

pub proof fn a_policy_is_the_same_as_itself(
  clauses: [Clause],
  customer: Customer,
  warning_days: WarningDays,
) {
  claim compare(run(clauses, customer, warning_days), run(clauses, customer, warning_days)).grade
    is :same
}
