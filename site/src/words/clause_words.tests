import ../rules/clause { Action, Trigger }
import ../rules/comparison { compare }
import ../rules/customer { Customer }
import ../rules/run { run }

const retry = Clause { action: :retry, trigger: :failure, days: 3 }

expect sentence(retry) == "Retry the card 3 days after a failed attempt"
expect timing(Clause { ..retry, days: 0 }) == "1 day after a failed attempt"
expect timing(Clause { ..retry, days: 0, trigger: :new_card }) == "on the day of a card change"

expect timing(Clause { ..retry, days: 1, weekday: :friday })
  == "on the Friday after a failed attempt"

expect timing(Clause { ..retry, weekday: :friday })
  == "on the first Friday at least 3 days after a failed attempt"

expect timing(Clause { ..retry, trigger: :calendar, weekday: :monday })
  == "on the first Monday from day 3"

expect timing(Clause { ..retry, days: 0, trigger: :new_card, weekday: :friday })
  == "on the first Friday from a card change"

expect overdue(Span { from: 5 }) == "5 days overdue or more"

test "only the conditions that leave somebody out are listed" {
  expect conditions(retry) == []
  narrow = Clause {
    ..retry,
    reasons: [:closed, :no_funds],
    plans: [],
    attempts: Span { from: 2 },
    overdue: Span { from: 0, to: 9 },
  }

  expect conditions(narrow)
    == ["No funds or Card closed", "No plan chosen", "Attempt 2 or later", "0 to 9 days overdue"]
  expect conditions(Clause { ..narrow, trigger: :calendar }).size == 3
}

test "reasons are called the renewal's just for a warning or a cut-off on a set day" {
  for action in Action.all {
    for trigger in Trigger.all {
      clause = Clause { action, trigger, days: 7, reasons: [:no_funds, :closed] }
      expect conditions(clause) == match (trigger, action) {
        (:calendar, :warn | :suspend | :write_off) => ["Renewal failed: No funds or Card closed"]
        else => ["No funds or Card closed"]
      }
    }
  }
}

test "order, repeats and clauses that are switched off are no change" {
  warning = Clause { action: :warn, trigger: :calendar, days: 7 }
  off = Clause { ..warning, is_on: false }
  expect only_in([warning, retry, retry, Clause { ..off, days: 9 }], [retry, warning]) == []
  expect only_in([off, warning, retry, warning], []) == [2, 1]
  expect only_in([retry, warning], [retry, off]) == [1]
}

test "clauses that are stored differently but read the same are the same" {
  daily = Clause { ..retry, days: 1, plans: [:starter, :team] }
  expect only_in([Clause { ..daily, days: 0, plans: [:team, :starter, :team] }], [daily]) == []
  expect only_in([Clause { ..daily, attempts: Span { from: 0 } }], [daily]) == []

  // Only a clause for a set day takes no notice of the days overdue.
  late = Clause { ..daily, overdue: Span { from: 5 } }
  expect only_in([late], [daily]) == [0]
  expect only_in([Clause { ..late, trigger: :calendar }], [Clause { ..daily, trigger: :calendar }])
    == []
}

// The harm: the list of changes is empty, and yet somebody's story has changed.
test "policies with no clause added or removed leave everyone Same" (
  clauses: List<Clause>,
  customer: Customer,
) {
  listed = only_in(clauses, []).map(position => clauses[position]).reversed()
  expect only_in(clauses, listed) == [] and only_in(listed, clauses) == []
  expect compare(run(clauses, customer, 3), run(listed, customer, 3)).grade is :same
}
