// Whole stories with their flags, and what a number of them add up to.
import ./clause { Clause }
import ./customer { Customer }
import ./flags {
  Flag, WarningDays, flags, has_untried_card, is_cut_off, is_cut_off_unwarned, is_worst_first,
}
import ./invoice { Entry }
import ./story { Story, play }

// Only `run` makes one, so the page can't pair a story with another's flags.
pub type Run { pub readonly story: Story, pub readonly flags: List<Flag> }
  claim is_worst_first(@flags)
  claim @flags.has(:overdue_forever) == (@story.invoice.status is :overdue)
  claim @flags.any(flag => flag is :card_never_tried(_)) == has_untried_card(@story.invoice)
  // "Forever" is a year. The number is written out, so that a slip in `horizon` can't change this.
  claim if @story.invoice.status is :overdue { @story.invoice.days_overdue == 365 }

pub fn run(clauses: [Clause], customer: Customer, warning_days: WarningDays) -> Run {
  claim identical(result.story, play(clauses, customer, last_day: 365))
  claim result.flags.any(flag => flag is :unwarned(_, _))
    == is_cut_off_unwarned(result.story.invoice.log, warning_days)

  story = play(clauses, customer)
  found = flags(story.invoice, warning_days)
  Run { story, flags: found }
}

pub fn run_all(clauses: [Clause], customers: [Customer], warning_days: WarningDays) -> List<Run> {
  customers.map(customer => run(clauses, customer, warning_days))
}

pub fn Run.is_paid(self) -> Bool { @story.invoice.status is :paid }

pub fn Run.notices(self) -> Int {
  @story.invoice.log.count(entry => entry.event is :reminded | :asked_for_card | :warned)
}

// How long the customer had service without having paid for it.
pub fn Run.unpaid_days(self) -> Int {
  spec log = @story.invoice.log
  claim every entry in log {
    if ends_unpaid_service(entry) { result <= entry.day }
  }

  claim if log.any(ends_unpaid_service) {
    log.any(entry => ends_unpaid_service(entry) and entry.day == result)
  } else {
    result == 365
  }

  @story.invoice.log.first_where(is_cut_off)?.day else @story.invoice.days_overdue
}

// Whether this clause acted, or was about to when the invoice was settled.
pub fn Run.involves(self, clause: Size) -> Bool {
  invoice = @story.invoice
  invoice.log.any(entry => entry.clause == clause)
    or invoice.canceled.any(booking => booking.clause == clause)
}

pub data Totals {
  customers: Int = 0,
  paid: Int = 0,
  dollars_due: Int = 0,
  dollars_paid: Int = 0,
  unwarned: Int = 0,
  overdue_forever: Int = 0,
  card_never_tried: Int = 0,
  attempts: Int = 0,
  notices: Int = 0,
  unpaid_days: Int = 0,
}

pub fn totals(runs: [Run]) -> Totals {
  claim result.customers == runs.size
  claim result.paid == runs.count(run => run.story.invoice.status is :paid)
  claim result.dollars_due == runs.sum(run => run.story.customer.plan.dollars)
  claim result.dollars_paid == runs.sum(run => if run.story.invoice.status is :paid {
    run.story.customer.plan.dollars
  } else {
    0
  })

  // These count customers, and not flags.
  claim result.unwarned == runs.count(run => is_unwarned(run.flags))
  claim result.overdue_forever == runs.count(run => run.story.invoice.status is :overdue)
  claim result.card_never_tried == runs.count(run => is_never_tried(run.flags))

  claim result.attempts == runs.sum(run => run.story.invoice.log.count(is_attempt))
  claim result.notices == runs.sum(run => run.story.invoice.log.count(is_notice))
  claim result.unpaid_days == runs.sum(run => run.unpaid_days())

  var sum = Totals {}
  for i, run in runs {
    // Each count is right for the runs so far.
    invariant sum.attempts == runs[..i].sum(it => it.story.invoice.log.count(is_attempt))
    invariant sum.notices == runs[..i].sum(it => it.story.invoice.log.count(is_notice))
    invariant sum.card_never_tried == runs[..i].count(it => is_never_tried(it.flags))
    invariant sum.unwarned == runs[..i].count(it => is_unwarned(it.flags))
    invariant sum.overdue_forever == runs[..i].count(it => it.story.invoice.status is :overdue)

    sum.add(run)
  }

  sum
}

pub fn Totals.add(edit self, run: Run) {
  claim @unwarned == old @unwarned + Int(is_unwarned(run.flags))
  claim @overdue_forever == old @overdue_forever + Int(run.flags.has(:overdue_forever))
  claim @card_never_tried == old @card_never_tried + Int(is_never_tried(run.flags))
  claim @attempts == old @attempts + run.story.invoice.log.count(is_attempt)
  claim @notices == old @notices + run.story.invoice.log.count(is_notice)

  dollars = run.story.customer.plan.dollars
  @customers += 1
  @dollars_due += dollars
  @attempts += run.story.invoice.attempts()
  @notices += run.notices()
  @unpaid_days += run.unpaid_days()
  if run.is_paid() {
    @paid += 1
    @dollars_paid += dollars
  }

  for flag in run.flags {
    match flag {
      :unwarned(_, _) => @unwarned += 1
      :overdue_forever => @overdue_forever += 1
      :card_never_tried(_) => @card_never_tried += 1
    }
  }
}

spec fn is_unwarned(found: [Flag]) -> Bool { found.any(flag => flag is :unwarned(_, _)) }

spec fn is_never_tried(found: [Flag]) -> Bool { found.any(flag => flag is :card_never_tried(_)) }

spec fn is_attempt(entry: Entry) -> Bool { entry.event is :declined(_, _) | :charged(_) }

spec fn is_notice(entry: Entry) -> Bool { entry.event is :reminded | :asked_for_card | :warned }

spec fn ends_unpaid_service(entry: Entry) -> Bool {
  entry.event is :charged(_) | :transferred | :suspended | :written_off
}
