// Whom a fix hurts. It's only tried on the flagged customer, and may change things for others.
import ./clause { Clause }
import ./comparison { compare }
import ./customer { Customer }
import ./flags { WarningDays }
import ./run { run }
import ./stress
import ./workspace { Workspace }

// The customers who have a loss, in their order on the page.
pub data Fallout { in_stress_test: List<Customer> }

pub fn Fallout.is_harmless(self) -> Bool { @in_stress_test.is_empty() }

// What adding these clauses does, against the draft as it stands and whatever is in force.
pub fn fallout(work: Workspace, added: [Clause]) -> Fallout {
  // The harm: a fix looks harmless, though someone on the page has a loss by it.
  claim result.is_harmless() == every customer in work.customers + stress.customers() {
    before = run(work.clauses, customer, work.warning_days)
    after = run(work.clauses + added, customer, work.warning_days)
    compare(before, after).losses.is_empty()
  }

  amended = work.clauses + added
  Fallout { in_stress_test: hurt(stress.customers(), work.clauses, amended, work.warning_days) }
}

fn hurt(
  customers: [Customer],
  before: [Clause],
  after: [Clause],
  warning_days: WarningDays,
) -> List<Customer> {
  customers.filter(
    it => compare(run(before, it, warning_days), run(after, it, warning_days)).has_loss()
  )
}
