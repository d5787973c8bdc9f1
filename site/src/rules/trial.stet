// Tries a draft on some customers, beside the earlier policy that it would replace. That's the
// rules in force, or for a suggested fix, the draft as it was without the fix.
import ./clause { Clause }
import ./comparison { Comparison, compare }
import ./customer { Customer }
import ./flags { WarningDays }
import ./run { Run, run, run_all }

// How a customer fares under the draft. There's a baseline if there's an earlier policy.
pub type Trial { pub readonly run: Run, pub readonly baseline: Baseline? }

// How the same customer fares under the earlier policy's clauses, and how the draft compares.
pub type Baseline {
  pub readonly clauses: List<Clause>,
  pub readonly run: Run,
  pub readonly comparison: Comparison,
}

pub fn Trial.comparison(self) -> Comparison? { @baseline?.comparison }

pub fn Trial.has_loss(self) -> Bool { @baseline is some(it) and it.comparison.has_loss() }

// What's drawn under the draft's timeline. For a customer who's Same, that would only repeat it.
pub fn Trial.second_timeline(self) -> Baseline? {
  if @comparison()?.grade == :same { none } else { @baseline }
}

// The earlier policy, with a run for each customer. A page keeps this while the draft is edited.
pub type Earlier { clauses: List<Clause>, pub readonly runs: List<Run> }

pub fn Earlier.new(clauses: [Clause], customers: [Customer], warning_days: WarningDays) -> Earlier {
  Earlier { clauses, runs: run_all(clauses, customers, warning_days) }
}

// Both policies have been played on the same customers, in the same order.
pub fn pair_up(earlier: Earlier?, draft: [Run]) -> List<Trial> {
  require if earlier is some(before) { before.runs.size == draft.size }
  claim result.size == draft.size
  claim every i in 0..draft.size { identical(result[i].run, draft[i]) }
  claim every i in 0..draft.size {
    if earlier is some(before) {
      result[i].baseline is some(baseline)
        and baseline.clauses == before.clauses
        and identical(baseline.run, before.runs[i])
        and baseline.comparison == compare(before.runs[i], draft[i])
    } else {
      result[i].baseline is none
    }
  }

  List.filled_by(draft.size, i => Trial {
    run: draft[i],
    baseline: earlier.map(before => Baseline {
      clauses: before.clauses,
      run: before.runs[i],
      comparison: compare(before.runs[i], draft[i]),
    }),
  })
}

// A trial for each customer, all of which have a baseline.
pub fn play_both(
  earlier: [Clause],
  draft: [Clause],
  customers: [Customer],
  warning_days: WarningDays,
) -> List<Trial> {
  claim result.size == customers.size
  claim every i, customer in customers {
    result[i].comparison()
      == compare(run(earlier, customer, warning_days), run(draft, customer, warning_days))
  }

  pair_up(Earlier(earlier, customers, warning_days), run_all(draft, customers, warning_days))
}
