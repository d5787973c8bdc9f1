// What the draft and the rules in force do to some customers, kept up to date as the work changes.
// The timelines, the stress test and a customer's preview each have a bench.
import ./desk
import ./rules/comparison { Comparison }
import ./rules/customer { Customer }
import ./rules/run { run_all, totals }
import ./rules/trial { Earlier, pair_up }

pub helper bench(customers: [Customer]) {
  // Each policy has a live value of its own, so that editing the draft doesn't replay the other.
  pub live runs = run_all(desk.clauses, customers, desk.warning_days)
  live earlier = desk.in_force.map(clauses => Earlier(clauses, customers, desk.warning_days))

  pub live trials = pair_up(@earlier, @runs)
  pub live draft_totals = totals(@runs)

  // These two are none unless there are rules in force.
  pub live totals_in_force = @earlier.map(it => totals(it.runs))
  pub live comparisons: List<Comparison>? =
    @earlier.map(_ => @trials.filter_map(trial => trial.comparison()))
}

pub live timelines = bench(desk.customers)
