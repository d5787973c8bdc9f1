// Puts the difference between the draft and the rules in force into words.
import ../rules/comparison { Comparison, Harm }
import ../rules/customer { Customer }
import ../rules/fallout { Fallout }
import ../rules/flags { FlagKind }
import ../rules/run { Totals }
import ../rules/stress

pub table as_loss(harm: Harm) -> Str {
  :unpaid           => "Stops paying"
  :unwarned         => "Now suspended without warning"
  :overdue_forever  => "Now overdue forever"
  :card_never_tried => "Now left with a new card that's never tried"
  :suspended_first  => "Now suspended before paying"
}

pub table as_gain(harm: Harm) -> Str {
  :unpaid           => "Now pays"
  :unwarned         => "No longer suspended without warning"
  :overdue_forever  => "No longer overdue forever"
  :card_never_tried => "No longer left with a new card that's never tried"
  :suspended_first  => "No longer suspended before paying"
}

// As in "Mixed. Loss: Stops paying. Gain: No longer overdue forever."
pub fn summary(comparison: Comparison) -> Text {
  var text = "{comparison.grade.label}."
  for harm in comparison.losses { text.add(" Loss: {as_loss(harm)}.") }
  for harm in comparison.gains { text.add(" Gain: {as_gain(harm)}.") }
  text
}

// What a fix did to the `own_count` customers on the timelines, and to the stress test's.
pub fn losses(hurt: Fallout, own_count: Int) -> Text {
  own = "{how_many(hurt.on_timelines)} of your {own_count.with_noun("customer", "customers")}"
  others =
    "{how_many(hurt.in_stress_test)} of the stress test's {stress.customers().size} customers"
  "It gave {own} a loss{first_names(hurt.on_timelines)}. It gave {others} a loss."
}

fn how_many(customers: [Customer]) -> Text {
  if customers.is_empty() { "none" } else { customers.size.with_commas() }
}

fn first_names(customers: [Customer]) -> Text {
  match customers {
    [] => ""
    [a] => ": {a.name}"
    [a, b] => ": {a.name} and {b.name}"
    [a, b, c] => ": {a.name}, {b.name} and {c.name}"
    [a, b, c, ..] => ": {a.name}, {b.name}, {c.name} and {(customers.size - 3).with_commas()} more"
  }
}

// The totals that depend on the rules.
pub table Measure  | label: Str {
  dollars_paid     | "Recovered"
  paid             | "Paid"
  unwarned         | FlagKind.unwarned.title
  overdue_forever  | FlagKind.overdue_forever.title
  card_never_tried | FlagKind.card_never_tried.title
  attempts         | "Attempts"
  notices          | "Notices sent"
  unpaid_days      | "Days of unpaid service"
}

// The total that counts the customers who have this kind of flag.
pub table measure_of(kind: FlagKind) -> Measure {
  :unwarned         => :unwarned
  :overdue_forever  => :overdue_forever
  :card_never_tried => :card_never_tried
}

pub fn Measure.amount(self, totals: Totals) -> Int {
  match self {
    :dollars_paid => totals.dollars_paid
    :paid => totals.paid
    :unwarned => totals.unwarned
    :overdue_forever => totals.overdue_forever
    :card_never_tried => totals.card_never_tried
    :attempts => totals.attempts
    :notices => totals.notices
    :unpaid_days => totals.unpaid_days
  }
}

fn Measure.written(self, amount: Int) -> Text {
  if self is :dollars_paid { "${amount.with_commas()}" } else { amount.with_commas() }
}

pub fn Measure.figure(self, totals: Totals) -> Text { @written(@amount(totals)) }

// As in "up $7,908", from the rules in force to the draft.
pub fn Measure.difference(self, before: Totals, after: Totals) -> Text {
  rise = @amount(after) - @amount(before)
  if rise == 0 { return "no change" }
  "{if rise > 0 { "up" } else { "down" }} {@written(rise.abs())}"
}
