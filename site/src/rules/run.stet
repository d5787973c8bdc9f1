// Whole stories with their flags, and what a number of them add up to.
import ./clause { Clause }
import ./customer { Customer }
import ./flags { Flag, WarningDays, flags }
import ./story { Story, play }

pub data Run { story: Story, flags: List<Flag> }

pub fn run(clauses: [Clause], customer: Customer, warning_days: WarningDays) -> Run {
  story = play(clauses, customer)
  found = flags(story.invoice, warning_days)
  Run { story, flags: found }
}

pub fn Run.is_paid(self) -> Bool { @story.invoice.status is :paid }

// Whether this clause acted, or was about to when the invoice was settled.
pub fn Run.involves(self, clause: Size) -> Bool {
  invoice = @story.invoice
  invoice.log.any(entry => entry.clause == clause)
    or invoice.canceled.any(booking => booking.clause == clause)
}

pub data Totals {
  customers: Int = 0,
  paid: Int = 0,
  dollars_due: Int = 0,
  dollars_paid: Int = 0,
  unwarned: Int = 0,
  overdue_forever: Int = 0,
  cards_never_tried: Int = 0,
}

pub fn totals(runs: [Run]) -> Totals {
  var sum = Totals {}
  for run in runs { sum.add(run) }
  sum
}

pub fn Totals.add(edit self, run: Run) {
  dollars = run.story.customer.plan.dollars
  @customers += 1
  @dollars_due += dollars
  if run.is_paid() {
    @paid += 1
    @dollars_paid += dollars
  }

  for flag in run.flags {
    match flag {
      :unwarned(_, _) => @unwarned += 1
      :overdue_forever => @overdue_forever += 1
      :card_never_tried(_) => @cards_never_tried += 1
    }
  }
}
