import ../rules/clause { Action, Trigger }

const retry = Clause { action: :retry, trigger: :failure, days: 3 }

expect sentence(retry) == "Retry the card 3 days after a failed attempt"
expect timing(Clause { ..retry, days: 0 }) == "1 day after a failed attempt"
expect timing(Clause { ..retry, days: 0, trigger: :new_card }) == "on the day of a card change"

expect timing(Clause { ..retry, days: 1, weekday: :friday })
  == "on the Friday after a failed attempt"

expect timing(Clause { ..retry, weekday: :friday })
  == "on the first Friday at least 3 days after a failed attempt"

expect timing(Clause { ..retry, trigger: :calendar, weekday: :monday })
  == "on the first Monday from day 3"

expect timing(Clause { ..retry, days: 0, trigger: :new_card, weekday: :friday })
  == "on the first Friday from a card change"

expect overdue(Span { from: 5 }) == "5 days overdue or more"

test "only the conditions that leave somebody out are listed" {
  expect conditions(retry) == []
  narrow = Clause {
    ..retry,
    reasons: [:closed, :no_funds],
    plans: [],
    attempts: Span { from: 2 },
    overdue: Span { from: 0, to: 9 },
  }

  expect conditions(narrow)
    == ["No funds or Card closed", "No plan chosen", "Attempt 2 or later", "0 to 9 days overdue"]
  expect conditions(Clause { ..narrow, trigger: :calendar }).size == 3
}

test "reasons are called the renewal's just for a warning or a cut-off on a set day" {
  for action in Action.all {
    for trigger in Trigger.all {
      clause = Clause { action, trigger, days: 7, reasons: [:no_funds, :closed] }
      expect conditions(clause) == match (trigger, action) {
        (:calendar, :warn | :suspend | :write_off) => ["Renewal failed: No funds or Card closed"]
        else => ["No funds or Card closed"]
      }
    }
  }
}
