// Whom a fix hurts. It's only tried on the flagged customer, and may change things for others.
import ./clause { Clause }
import ./comparison { compare }
import ./customer { Customer }
import ./run { run }
import ./stress
import ./trial { play_both }
import ./workspace { Workspace }

// The customers who have a loss, in their order on the page.
pub data Fallout { on_timelines: List<Customer>, in_stress_test: List<Customer> }

pub fn Fallout.is_harmless(self) -> Bool { @on_timelines.is_empty() and @in_stress_test.is_empty() }

// What adding these clauses does, against the draft as it stands and whatever is in force.
pub fn fallout(work: Workspace, added: [Clause]) -> Fallout {
  // The harm: a fix looks harmless, though someone on the page has a loss by it.
  claim result.is_harmless()
    == every customer in work.customers + stress.customers() { not has_loss(customer, work, added) }

  Fallout {
    on_timelines: hurt(work.customers, work, added),
    in_stress_test: hurt(stress.customers(), work, added),
  }
}

fn hurt(customers: [Customer], work: Workspace, added: [Clause]) -> List<Customer> {
  claim result.is_empty() == every customer in customers { not has_loss(customer, work, added) }

  trials = play_both(work.clauses, work.clauses + added, customers, work.warning_days)
  trials.filter(trial => trial.has_loss()).map(trial => trial.run.story.customer)
}

spec fn has_loss(customer: Customer, work: Workspace, added: [Clause]) -> Bool {
  before = run(work.clauses, customer, work.warning_days)
  after = run(work.clauses + added, customer, work.warning_days)
  not compare(before, after).losses.is_empty()
}
