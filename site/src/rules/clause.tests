const facts = Facts {
  plan: :team,
  renewal_reason: :no_funds,
  latest_reason: :expired,
  attempts: 3,
  days_overdue: 8,
  due_on: :monday,
}

const retry = Clause { action: :retry, trigger: :failure, days: 2 }

test "a clause applies only if each of its conditions holds" {
  expect retry.applies(facts)
  expect not Clause { ..retry, is_on: false }.applies(facts)
  expect not Clause { ..retry, plans: [:starter, :enterprise] }.applies(facts)
  expect not Clause { ..retry, reasons: [:no_funds] }.applies(facts)
  expect not Clause { ..retry, attempts: Span { from: 4 } }.applies(facts)
  expect not Clause { ..retry, attempts: Span { from: 1, to: 2 } }.applies(facts)
  expect not Clause { ..retry, overdue: Span { from: 9 } }.applies(facts)
  expect not Clause { ..retry, overdue: Span { from: 0, to: 7 } }.applies(facts)
}

test "a span includes both of its ends" {
  exact = Clause { ..retry, attempts: Span { from: 3, to: 3 }, overdue: Span { from: 8, to: 8 } }
  expect exact.applies(facts)
}

test "a span's top end still counts when the invoice has gone past the sliders' range" {
  late = Facts { ..facts, attempts: 21, days_overdue: 61 }
  expect retry.applies(late)
  expect not Clause { ..retry, attempts: Span { from: 1, to: 20 } }.applies(late)
  expect not Clause { ..retry, overdue: Span { from: 0, to: 60 } }.applies(late)
}

test "a calendar clause goes by its own day" {
  on_day_20 = Clause { ..retry, trigger: :calendar, days: 20, overdue: Span { from: 0, to: 1 } }
  expect on_day_20.applies(facts)
  expect on_day_20.due_day(facts) == 20
}

test "a held action waits for its weekday, and no longer" {
  // Day 8 is a Tuesday, so day 10 is a Thursday.
  expect retry.due_day(facts) == 10
  expect Clause { ..retry, weekday: :thursday }.due_day(facts) == 10
  expect Clause { ..retry, weekday: :friday }.due_day(facts) == 11
  expect Clause { ..retry, weekday: :wednesday }.due_day(facts) == 16
}

test "a retry can't share a day with the failure that it follows" {
  at_once = Clause { ..retry, days: 0 }
  expect at_once.due_day(facts) == 9
  expect Clause { ..at_once, trigger: :new_card }.due_day(facts) == 8
  expect Clause { ..at_once, action: :remind }.due_day(facts) == 8
}
