// What a set of stories adds up to.
import ../rules/run { Totals }

pub view Scorecard(totals: Totals) {
  <dl class="scorecard">
    <div>
      <dt>"Recovered"</dt>
      <dd>"${totals.dollars_paid.with_commas()}"</dd>
      <dd>"of ${totals.dollars_due.with_commas()} · {totals.paid} of {totals.customers} paid"</dd>
    </div>
    <div class.bad={totals.unwarned > 0}>
      <dt>"Suspended without warning"</dt>
      <Count count={totals.unwarned}/>
    </div>
    <div class.bad={totals.overdue_forever > 0}>
      <dt>"Overdue forever"</dt>
      <Count count={totals.overdue_forever}/>
    </div>
    <div class.caution={totals.cards_never_tried > 0}>
      <dt>"New card never tried"</dt>
      <Count count={totals.cards_never_tried}/>
    </div>
  </dl>
  <dl class="costs">
    <div><dt>"Attempts"</dt><dd>{totals.attempts.with_commas()}</dd></div>
    <div><dt>"Notices sent"</dt><dd>{totals.notices.with_commas()}</dd></div>
    <div><dt>"Days of unpaid service"</dt><dd>{totals.unpaid_days.with_commas()}</dd></div>
  </dl>
}

view Count(count: Int) {
  <dd>"{count}"</dd>
  <dd>
    if count == 1 { "customer" } else { "customers" }
  </dd>
}
