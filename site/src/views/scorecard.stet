// What a set of stories adds up to, and what it would under the rules in force.
import ../bench { bench }
import ../rules/flags { FlagKind }
import ../rules/run { Totals }
import ../words/comparison_words { Measure, measure_of }
import ./grades { GradeCounts }

pub view Summary(bench: bench) {
  <Scorecard totals={bench.draft_totals} totals_in_force={bench.totals_in_force}/>
  if bench.comparisons is some(comparisons) { <GradeCounts comparisons={comparisons}/> }
}

view Scorecard(totals: Totals, totals_in_force: Totals?) {
  <dl class="scorecard">
    <div>
      <dt>{Measure.dollars_paid.label}</dt>
      <dd>{Measure.dollars_paid.figure(totals)}</dd>
      <dd>"of ${totals.dollars_due.with_commas()} · {totals.paid} of {totals.customers} paid"</dd>
      <Against measure={:dollars_paid} totals={totals} totals_in_force={totals_in_force}/>
      <Against measure={:paid} totals={totals} totals_in_force={totals_in_force}/>
    </div>
    for kind in FlagKind.all {
      measure = measure_of(kind)
      count = measure.amount(totals)
      <div class.bad={count > 0 and not kind.is_minor} class.caution={count > 0 and kind.is_minor}>
        <dt>{measure.label}</dt>
        <Count count={count}/>
        <Against measure={measure} totals={totals} totals_in_force={totals_in_force}/>
      </div>
    }
  </dl>
  <dl class="costs">
    for measure in [Measure.attempts, Measure.notices, Measure.unpaid_days] {
      <div>
        <dt>{measure.label}</dt>
        <dd>{measure.figure(totals)}</dd>
        <Against measure={measure} totals={totals} totals_in_force={totals_in_force}/>
      </div>
    }
  </dl>
}

view Count(count: Int) {
  <dd>"{count}"</dd>
  <dd>
    if count == 1 { "customer" } else { "customers" }
  </dd>
}

view Against(measure: Measure, totals: Totals, totals_in_force: Totals?) {
  before = totals_in_force else return

  <dd class="against">
    "{measure.figure(before)}{if measure is :paid { " paid" } else { "" }} in force, "
    <b class.moved={measure.amount(before) != measure.amount(totals)}>
      {measure.difference(before, totals)}
    </b>
  </dd>
}
