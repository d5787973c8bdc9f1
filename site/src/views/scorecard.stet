// What a set of stories adds up to, and what it would under the rules in force.
import ../rules/run { Totals }
import ../words/comparison_words { Measure }

pub view Scorecard(totals: Totals, in_force: Totals?) {
  <dl class="scorecard">
    <div>
      <dt>{Measure.dollars_paid.label}</dt>
      <dd>{Measure.dollars_paid.figure(totals)}</dd>
      <dd>"of ${totals.dollars_due.with_commas()} · {totals.paid} of {totals.customers} paid"</dd>
      <Against measure={:dollars_paid} in_force={in_force} draft={totals}/>
      <Against measure={:paid} in_force={in_force} draft={totals}/>
    </div>
    for measure in [Measure.unwarned, Measure.overdue_forever, Measure.cards_never_tried] {
      count = measure.amount(totals)
      is_minor = measure is :cards_never_tried
      <div class.bad={count > 0 and not is_minor} class.caution={count > 0 and is_minor}>
        <dt>{measure.label}</dt>
        <Count count={count}/>
        <Against measure={measure} in_force={in_force} draft={totals}/>
      </div>
    }
  </dl>
  <dl class="costs">
    for measure in [Measure.attempts, Measure.notices, Measure.unpaid_days] {
      <div>
        <dt>{measure.label}</dt>
        <dd>{measure.figure(totals)}</dd>
        <Against measure={measure} in_force={in_force} draft={totals}/>
      </div>
    }
  </dl>
}

view Count(count: Int) {
  <dd>"{count}"</dd>
  <dd>
    if count == 1 { "customer" } else { "customers" }
  </dd>
}

view Against(measure: Measure, in_force: Totals?, draft: Totals) {
  before = in_force else return

  <dd class="against">
    "{measure.figure(before)}{if measure is :paid { " paid" } else { "" }} in force, "
    <b class.moved={measure.amount(before) != measure.amount(draft)}>
      {measure.difference(before, draft)}
    </b>
  </dd>
}
