import ./clause { Span }
import ./customer { Delay, Step }
import ./invoice { Event }
import ./rule_helpers { move_on_day, on_day, scripted, silent }
import ./run { run }

const paid_on_friday = Customer { ..silent(:no_funds), payday: :weekly }
const retry_in_3_days = Clause { action: :retry, trigger: :failure, days: 3 }
const retry_new_card = Clause { action: :retry, trigger: :new_card, days: 0 }

// Everything after the renewal itself.
fn events(story: Story) -> List<(Int, Event)> {
  story.invoice.log[1..].map(entry => (entry.day, entry.event))
}

test "retries go on until one lands on a payday" {
  // From a Monday, every third day is a Thursday, a Sunday, a Wednesday and then a Saturday.
  story = play([retry_in_3_days, on_day(14, :suspend)], paid_on_friday)
  expect events(story) == [
    (3, :declined(1, :no_funds)),
    (6, :declined(1, :no_funds)),
    (9, :declined(1, :no_funds)),
    (12, :charged(1)),
  ]
  expect story.good_days == [4, 5, 11, 12]
  expect story.invoice.canceled == [Booking { day: 14, action: :suspend, clause: 1 }]
}

test "wages come on the first Friday after the renewal, and last as long as the script says" {
  fortnightly = Customer { ..paid_on_friday, due_on: :friday, payday: :every_second, money_days: 1 }
  expect play([], fortnightly, last_day: 35).good_days == [7, 21, 35]
}

test "a retry that works cancels a suspension on the same day" {
  story = play([on_day(4, :suspend), on_day(4, :warn), on_day(4, :retry)], paid_on_friday)
  expect events(story) == [(4, :charged(1))]
}

test "a transfer in the morning stops that day's retry, though the card would have worked" {
  payer = Customer { ..paid_on_friday, steps: [move_on_day(4, :transfer)] }
  expect events(play([on_day(4, :retry)], payer)) == [(4, :transferred)]
}

test "changing cards doesn't put off a suspension" {
  hopper = scripted(:declined, [move_on_day(5, :empty_card), move_on_day(9, :empty_card)])

  expect events(play([retry_new_card, on_day(10, :suspend)], hopper)) == [
    (5, :card_changed(2)),
    (5, :declined(2, :no_funds)),
    (9, :card_changed(3)),
    (9, :declined(3, :no_funds)),
    (10, :suspended),
  ]
}

// No funds gets a week less than the other reasons.
const two_deadlines: List<Clause> = [
  retry_new_card,
  Clause { ..on_day(4, :warn), reasons: [:no_funds] },
  Clause { ..on_day(7, :suspend), reasons: [:no_funds] },
  Clause { ..on_day(11, :warn), reasons: [:declined, :expired, :closed] },
  Clause { ..on_day(14, :suspend), reasons: [:declined, :expired, :closed] },
  on_day(30, :write_off),
]

fn starter(reason: Reason, moves: [(Int, Move)]) -> Customer {
  steps = moves.map(((days, move)) => Step { move, days, after: :renewal })
  Customer { name: "Sam", plan: :starter, reason, steps }
}

test "a new card that fails for another reason neither escapes a suspension nor brings it forward" {
  day = each(10, 5)
  played = run(two_deadlines, starter(:declined, [(day, :empty_card)]), 3)
  expect events(played.story) == [
    (day, :card_changed(2)),
    (day, :declined(2, :no_funds)),
    (11, :warned),
    (14, :suspended),
    (30, :written_off),
  ]
  expect played.flags == []
}

test "a working card on the day of the renewal's suspension cancels it" {
  story = play(two_deadlines, starter(:declined, [(10, :empty_card), (14, :good_card)]))
  expect events(story)[2..] == [(11, :warned), (14, :card_changed(3)), (14, :charged(3))]
  expect story.invoice.canceled.map(it => (it.day, it.action)) == [(14, :suspend), (30, :write_off)]
}

test "a card that's found closed brings a request for another, and leaves the deadline alone" {
  added = [on_day(3, :retry), Clause { ..on_day(5, :ask_for_card), reasons: [:closed] }]
  played = run(two_deadlines + added, starter(:no_funds, [(2, :close_card)]), 3)
  expect events(played.story) == [
    (3, :declined(1, :closed)),
    (4, :warned),
    (5, :asked_for_card),
    (7, :suspended),
    (30, :written_off),
  ]
  expect played.flags == []
}

test "an attempt on a new card can bring someone under a suspension, or take them out" {
  (hopper, idle) = (starter(:declined, [(10, :empty_card)]), starter(:declined, []))
  spared: List<(Int, Event)> = [(11, :warned), (30, :written_off)]
  suspended: List<(Int, Event)> = [(11, :warned), (14, :suspended), (30, :written_off)]
  var clauses = copy two_deadlines
  clauses[4].attempts = Span { from: 2 }
  expect events(play(clauses, hopper))[2..] == suspended and events(play(clauses, idle)) == spared
  clauses[4].attempts = Span { from: 1, to: 1 }
  expect events(play(clauses, hopper))[2..] == spared and events(play(clauses, idle)) == suspended
}

test "a card change on day 59 leaves what's booked for day 60" {
  late = scripted(:declined, [move_on_day(59, :empty_card)])
  clauses = [on_day(60, :suspend), Clause { action: :warn, trigger: :failure, days: 60 }]
  expect events(play(clauses, late)) == [(59, :card_changed(2)), (60, :warned), (60, :suspended)]
}

test "a card that's closed later is tried once more, since that's how the vendor finds out" {
  closer = scripted(:declined, [move_on_day(1, :close_card)])
  story = play([retry_in_3_days], closer)
  expect events(story) == [(3, :declined(1, :closed)), (6, :retry_blocked(1))]
  expect story.private_moves == [PrivateMove { day: 1, move: :close_card, entries_before: 1 }]
}

test "a closed card that's put back after another is still the card that was closed" {
  returner = scripted(:closed, [
    move_on_day(2, :empty_card), move_on_day(4, :first_card), move_on_day(5, :call_bank),
    move_on_day(8, :good_card),
  ])

  expect events(play([retry_new_card, on_day(6, :retry)], returner)) == [
    (2, :card_changed(2)),
    (2, :declined(2, :no_funds)),
    (4, :card_changed(1)),
    (4, :retry_blocked(1)),
    (6, :retry_blocked(1)),
    (8, :card_changed(3)),
    (8, :charged(3)),
  ]
}

test "a card that was reported as closed isn't retried when it's entered again" {
  moves: List<(Int, Move)> = [(1, :same_card), (2, :same_card), (3, :good_card), (3, :same_card)]
  expect events(play([retry_new_card], starter(:closed, moves))) == [
    (1, :card_reentered(1, 2)),
    (1, :retry_blocked(2)),
    (2, :card_reentered(2, 3)),
    (2, :retry_blocked(3)),
    (3, :card_changed(4)),
    (3, :card_reentered(4, 5)),
    (3, :charged(5)),
  ]
}

test "a card that's found closed under a later number isn't retried under its first" {
  moves: List<(Int, Move)> = [(1, :close_card), (2, :same_card), (3, :first_card)]
  expect events(play([retry_new_card], starter(:no_funds, moves))) == [
    (2, :card_reentered(1, 2)),
    (2, :declined(2, :closed)),
    (3, :card_changed(1)),
    (3, :retry_blocked(1)),
  ]
}

test "entering a card again, at any point in a script, changes no day on which it would work" (
  customer: Customer,
  day: Delay,
  position: Size,
) {
  var steps = copy customer.steps
  steps.insert(position % (steps.size + 1), Step { move: :same_card, days: day, after: :renewal })
  expect play([], Customer { ..copy customer, steps }).good_days == play([], customer).good_days
}

test "a customer only answers the notice that they're waiting for" {
  step = Step { move: :good_card, days: 2, after: :card_request }
  clauses = [on_day(1, :remind), on_day(5, :ask_for_card), retry_new_card]
  expect events(play(clauses, scripted(:declined, [step]))) == [
    (1, :reminded),
    (5, :asked_for_card),
    (7, :card_changed(2)),
    (7, :charged(2)),
  ]
}

test "a bank can lift a block, but can't mend an expired card" {
  caller = scripted(:declined, [move_on_day(2, :call_bank)])
  expect events(play([on_day(3, :retry)], caller)) == [(3, :charged(1))]
  expect events(play([on_day(3, :retry)], Customer { ..caller, reason: :expired }))
    == [(3, :declined(1, :expired))]
}

test "a calendar clause goes by the attempts made by its day" {
  few = Clause { ..on_day(7, :remind), attempts: Span { from: 1, to: 2 } }
  many = Clause { ..on_day(7, :warn), attempts: Span { from: 3 } }
  story = play([retry_in_3_days, few, many], silent(:declined), last_day: 7)
  expect events(story)[2..] == [(7, :warned)]
}
