// Suggests clauses that would clear a flag. The guesses are rough, so each is played through before
// it's offered.
import ./clause { Clause, Days, max_days }
import ./customer { Customer }
import ./flags { Flag, WarningDays, is_cut_off, severity }
import ./invoice { Booking }
import ./run { Run, run }
import ./story { Story, play }
import ./terms { Plan, Reason }

const earliest_write_off = 28

// Clauses to add, which clear this flag for this customer and bring them no new kind of flag.
pub fn suggest(
  clauses: [Clause],
  flagged: Run,
  flag: Flag,
  warning_days: WarningDays,
) -> List<Clause>? {
  // This holds because each guess is tried. That one is ever found is only tested.
  claim if result is some(added) {
    every left in run(clauses + added, flagged.story.customer, warning_days).flags {
      severity(left) != severity(flag) and flagged.flags.any(it => severity(it) == severity(left))
    }
  }

  // The harm: whoever the customer is, a write-off that's added never takes them by surprise.
  claim if result is some(added) {
    every anyone: Customer {
      if play(clauses + added, anyone) returns story {
        is_warned_of_write_off(story, clauses.size, warning_days)
      }
    }
  }

  added = try guess(clauses, flagged.story, flag, warning_days)
  amended = clauses + added
  prove every anyone: Customer {
    if play(amended, anyone) returns story {
      is_warned_of_write_off(story, clauses.size, warning_days)
    }
  } by {
    warnings_come_first(amended, clauses.size, warning_days, anyone)
  }

  is_cleared = run(amended, flagged.story.customer, warning_days).flags.all(
    left => left.kind() != flag.kind()
      and flagged.flags.any(earlier => earlier.kind() == left.kind())
  )
  if is_cleared { added } else { none }
}

fn guess(clauses: [Clause], story: Story, flag: Flag, warning_days: WarningDays) -> List<Clause>? {
  claim if result is some(added) { has_warnings(clauses + added, clauses.size, warning_days) }

  match flag {
    :unwarned(cut_off_on, _) => {
      day = try Days.of(cut_off_on - warning_days)
      by = story.invoice.log.first_where(is_cut_off)?.clause else panic("a clause cut them off")
      [Clause { action: :warn, trigger: :calendar, days: day, plans: clauses[by].plans }]
    }
    :overdue_forever => {
      write_off = write_off_for(story)
      warning = Clause { ..write_off, action: :warn, days: write_off.days - warning_days }
      is_warned =
        clauses.any(it => warns_whole_plan(it, story.customer.plan) and it.days <= warning.days)
      if is_warned { [write_off] } else { [warning, write_off] }
    }
    :card_never_tried(_) => [Clause { action: :retry, trigger: :new_card, days: 0 }]
  }
}

// Whether everyone on this plan is warned on the clause's day, whatever they do.
fn warns_whole_plan(clause: Clause, plan: Plan) -> Bool {
  clause.is_on
    and clause.action is :warn
    and clause.trigger is :calendar
    and clause.weekday is none
    and clause.plans.has(plan)
    and Reason.all.all(reason => clause.reasons.has(reason))
    and clause.attempts.from <= 1
    and clause.attempts.to is none
}

// It leaves a quiet week after the last thing that happens, if the calendar has room for that.
fn write_off_for(story: Story) -> Clause {
  last_day = story.invoice.log.last()?.day else panic("a log begins with the renewal")
  days = (last_day + 7).clamp(earliest_write_off, max_days)
  Clause { action: :write_off, trigger: :calendar, days, plans: [story.customer.plan] }
}

// If a clause that was added wrote this customer off, a warning came far enough ahead.
spec fn is_warned_of_write_off(story: Story, first_added: Size, warning_days: WarningDays) -> Bool {
  log = story.invoice.log
  every entry in log {
    if entry.event is :written_off and entry.clause is some(by) and by >= first_added {
      log.any(it => it.event is :warned and it.day + warning_days <= entry.day)
    }
  }
}

// Each write-off that was added has a warning far enough ahead, for each of its plans.
spec fn has_warnings(clauses: [Clause], first_added: Size, warning_days: WarningDays) -> Bool {
  every by in first_added..clauses.size {
    every plan: Plan {
      if clauses[by].action is :write_off and clauses[by].plans.has(plan) {
        clauses.any(it => warns_whole_plan(it, plan) and it.days + warning_days <= clauses[by].days)
      }
    }
  }
}

proof fn warnings_come_first(
  clauses: [Clause],
  first_added: Size,
  warning_days: WarningDays,
  customer: Customer,
) {
  require has_warnings(clauses, first_added, warning_days)

  claim is_warned_of_write_off(play(clauses, customer), first_added, warning_days)

  // A warning for the whole plan is a deadline, so it has been sent once its day is past.
  invoice = play(clauses, customer).invoice
  prove every i, clause in clauses {
    if warns_whole_plan(clause, customer.plan) {
      invoice.honors(Booking { day: clause.days, action: :warn, clause: i })
    }
  }
}
