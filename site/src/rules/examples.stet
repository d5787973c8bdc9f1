// The policies and customers that the page starts with.
import ./clause { Clause, Span }
import ./customer { Customer, Step }

pub table Preset | label: Str    | summary: Str {
  first_draft    | "First draft" | "Looks sensible, and has three holes in it"
  patient        | "Patient"     | "Retries on paydays, and warns a week ahead"
  strict         | "Strict"      | "Three quick retries, and all over in ten days"
  blank          | "No rules"    | "Start from nothing"
}

pub fn Preset.clauses(self) -> List<Clause> {
  match self {
    :first_draft => first_draft
    :patient => patient
    :strict => strict
    :blank => []
  }
}

const first_attempt = Span { from: 1, to: 1 }
const retry_new_card = Clause { action: :retry, trigger: :new_card, days: 0 }

const first_reminder = Clause {
  action: :remind,
  trigger: :failure,
  days: 1,
  reasons: [:no_funds, :declined],
  attempts: first_attempt,
}

const first_card_request = Clause {
  action: :ask_for_card,
  trigger: :failure,
  days: 0,
  reasons: [:expired, :closed],
  attempts: first_attempt,
}

// The holes: a closed card never reaches the fourth attempt that brings a warning, nothing ends an
// Enterprise invoice, and nothing tries a card that's added after the last retry.
const first_draft: List<Clause> = [
  Clause { action: :retry, trigger: :failure, days: 3, attempts: Span { from: 1, to: 3 } },
  first_reminder,
  first_card_request,
  Clause { action: :warn, trigger: :failure, days: 1, attempts: Span { from: 4, to: 4 } },
  Clause { action: :suspend, trigger: :calendar, days: 14, plans: [:starter, :team] },
  Clause { action: :write_off, trigger: :calendar, days: 25, plans: [:starter, :team] },
]

const patient: List<Clause> = [
  Clause {
    action: :retry,
    trigger: :failure,
    days: 1,
    weekday: :friday,
    reasons: [:no_funds],
    overdue: Span { from: 0, to: 27 },
  },
  Clause {
    action: :retry,
    trigger: :failure,
    days: 5,
    reasons: [:declined],
    attempts: Span { from: 1, to: 5 },
  },
  retry_new_card,
  first_reminder,
  first_card_request,
  Clause { action: :ask_for_card, trigger: :calendar, days: 7 },
  Clause { action: :warn, trigger: :calendar, days: 14, plans: [:starter, :team] },
  Clause { action: :warn, trigger: :calendar, days: 21, plans: [:enterprise] },
  Clause { action: :suspend, trigger: :calendar, days: 21, plans: [:starter, :team] },
  Clause { action: :suspend, trigger: :calendar, days: 28, plans: [:enterprise] },
  Clause { action: :write_off, trigger: :calendar, days: 35 },
]

const strict: List<Clause> = [
  Clause { action: :retry, trigger: :failure, days: 1, attempts: Span { from: 1, to: 3 } },
  retry_new_card,
  Clause { action: :ask_for_card, trigger: :calendar, days: 0 },
  Clause { action: :warn, trigger: :calendar, days: 2 },
  Clause { action: :suspend, trigger: :calendar, days: 5 },
  Clause { action: :write_off, trigger: :calendar, days: 10 },
]

pub const customers: List<Customer> = [
  Customer { name: "Maya", plan: :starter, reason: :no_funds, payday: :weekly },
  Customer {
    name: "Omar",
    plan: :team,
    reason: :expired,
    due_on: :wednesday,
    steps: [Step { move: :good_card, days: 4, after: :card_request }],
  },
  Customer { name: "Nell", plan: :team, reason: :closed, due_on: :tuesday },
  Customer { name: "Viktor", plan: :enterprise, reason: :declined, due_on: :thursday },
  Customer {
    name: "Priya",
    plan: :enterprise,
    reason: :declined,
    steps: [Step { move: :transfer, days: 1, after: :warning }],
  },
  Customer {
    name: "Theo",
    plan: :team,
    reason: :expired,
    due_on: :friday,
    steps: [
      Step { move: :empty_card, days: 5, after: :renewal },
      Step { move: :good_card, days: 2, after: :suspension },
    ],
  },
]
