import ./clause { Span }
import ./rule_helpers { move_on_day, on_day, scripted, silent }
import ./run { run_all }
import ./stress

// What's suggested for the first flag.
fn suggestion(clauses: [Clause]) -> List<Clause>? {
  flagged = run(clauses, silent(:closed), 3)
  suggest(clauses, flagged, flagged.flags[0], 3)
}

test "a missing warning is put just early enough, for every reason" {
  suspension = Clause { ..on_day(14, :suspend), plans: [:starter, :team] }
  expect suggestion([suspension]) == [Clause { ..on_day(11, :warn), plans: [:starter, :team] }]
}

test "nothing is offered when a suspension comes too early for any warning" {
  expect suggestion([on_day(2, :suspend)]) is none
}

test "a write-off comes with a warning, unless everyone on the plan gets one in time" {
  write_off = Clause { ..on_day(28, :write_off), plans: [:team] }
  warning = Clause { ..on_day(25, :warn), plans: [:team] }
  early = Clause { ..warning, days: 5 }
  expect suggestion([on_day(5, :warn)]) == [write_off]
  expect suggestion([early]) == [write_off]
  expect suggestion([]) == [warning, write_off]

  // A file can say "no limit" in other ways, and a set day takes no notice of the days overdue.
  from_file = Clause {
    ..early,
    reasons: [:closed, :expired, :declined, :no_funds, :closed],
    attempts: Span { from: 0 },
    overdue: Span { from: 1, to: 2 },
  }

  expect suggestion([from_file]) == [write_off]

  near_misses: List<Clause> = [
    Clause { ..early, is_on: false },
    Clause { ..early, plans: [:starter, :enterprise] },
    Clause { ..early, attempts: Span { from: 2 } },
    on_day(5, :remind),
  ]
  for clause in near_misses + narrow_warnings {
    expect suggestion([clause]) == [warning, write_off]
  }
}

test "a write-off on the last day gets its own warning if the other is a day too late" {
  write_off = Clause { ..on_day(60, :write_off), plans: [:team] }
  expect suggestion([on_day(57, :warn)]) == [write_off]
  expect suggestion([on_day(58, :warn)])
    == [Clause { ..on_day(57, :warn), plans: [:team] }, write_off]
}

test "a suggestion takes a flag away, whatever the policy" (
  clauses: List<Clause>,
  customer: Customer,
  warning_days: WarningDays,
) {
  flagged = run(clauses, customer, warning_days)
  for flag in flagged.flags {
    added = suggest(clauses, flagged, flag, warning_days) else continue
    expect run(clauses + added, customer, warning_days).flags.size < flagged.flags.size
  }
}

test "a write-off leaves a week after the last notice" {
  expect suggestion([on_day(30, :warn)]) == [Clause { ..on_day(37, :write_off), plans: [:team] }]
}

test "a fix is offered even though it leaves the customer's other flags" {
  swapper = scripted(:closed, [move_on_day(4, :empty_card)])
  clauses = [on_day(14, :suspend)]
  flagged = run(clauses, swapper, 3)
  expect flagged.flags == [:unwarned(14, none), :overdue_forever, :card_never_tried(4)]
  expect suggest(clauses, flagged, flagged.flags[0], 3) == [on_day(11, :warn)]
}

// Each of these reaches Nell, and misses somebody else on her plan or comes too late for them.
const narrow_warnings: List<Clause> = [
  Clause { ..on_day(5, :warn), reasons: [:closed] },
  Clause { ..on_day(5, :warn), attempts: Span { from: 1, to: 1 } },
  Clause { ..on_day(21, :warn), weekday: :monday },
  Clause { action: :warn, trigger: :failure, days: 5, reasons: [:closed] },
]

test "a suggested write-off takes nobody by surprise, however the flagged customer was warned" {
  warning_days: WarningDays = each(1, 3, 14)
  clauses = [on_day(3, :retry), narrow_warnings[each(0..narrow_warnings.size)]]
  added = suggest(
    clauses,
    run(clauses, silent(:closed), warning_days),
    :overdue_forever,
    warning_days,
  ) else panic("there's a fix for each of these")
  for played in run_all(clauses + added, stress.customers(), warning_days) {
    expect not played.flags.any(flag => flag is :unwarned(_, _))
  }
}
