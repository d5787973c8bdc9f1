import ../rules/clause { Clause, Days }
import ../rules/customer { Customer }
import ../rules/run { run }

const silent = Customer { name: "Nell", plan: :team, reason: :declined }

fn on_day(days: Days, action: Action) -> Clause { Clause { action, trigger: :calendar, days } }

test "what a write-off cancels is listed once, and its clause isn't counted as idle" {
  played = run([on_day(5, :write_off), on_day(9, :remind), on_day(9, :remind)], silent, 3)
  expect beats(played.story)[1..].map(beat => (beat.day, beat.text)) == [
    (5, "The subscription is canceled, and the invoice written off"),
    (9, "The write-off canceled this reminder"),
  ]
  expect played.involves(1)
}
