import ../rules/clause { Clause, Days }
import ../rules/customer { Customer, Move, Step }
import ../rules/rule_helpers { move_on_day, on_day, scripted, silent }
import ../rules/run { run }
import ../rules/story { play }

test "what a write-off cancels is listed once, and its clause isn't counted as idle" {
  played =
    run([on_day(5, :write_off), on_day(9, :remind), on_day(9, :remind)], silent(:declined), 3)
  expect beats(played.story)[1..].map(beat => (beat.day, beat.text)) == [
    (5, "The subscription is canceled, and the invoice written off"),
    (9, "The write-off canceled this reminder"),
  ]
  expect played.involves(1)
}

test "a payment shows each action that it canceled, on each of its days" {
  payer = scripted(:declined, [move_on_day(1, :transfer)])
  clauses = [on_day(2, :retry)] + Action.all.map(action => on_day(9, action))
  expect beats(play(clauses, payer))[2..].map(beat => (beat.day, beat.symbol, beat.state)) == [
    (2, :retry, :canceled),
    (9, :retry, :canceled),
    (9, :remind, :canceled),
    (9, :ask_for_card, :canceled),
    (9, :warn, :canceled),
    (9, :suspend, :canceled),
    (9, :write_off, :canceled),
  ]
}

test "each thing that happens has its own symbol" {
  steps = [
    move_on_day(1, :call_bank),
    move_on_day(2, :close_card),
    move_on_day(6, :good_card),
  ]
  clauses = [2, 3, 6].map(day => on_day(day, :retry))
    + [on_day(4, :remind), on_day(4, :ask_for_card), on_day(4, :warn), on_day(5, :suspend)]
  expect beats(play(clauses, scripted(:declined, steps))).map(beat => (beat.day, beat.symbol)) == [
    (0, :declined),
    (1, :call_bank),
    (2, :close_card),
    (2, :declined),
    (3, :blocked),
    (4, :remind),
    (4, :ask_for_card),
    (4, :warn),
    (5, :suspend),
    (6, :new_card),
    (6, :paid),
  ]
}

test "a card that's added and closed on one day is added first" {
  steps = [Move.good_card, Move.close_card].map(move => Step { move, days: 4, after: :renewal })
  expect beats(play([on_day(4, :retry)], scripted(:declined, steps)))[1..].map(beat => beat.text)
    == [
      "The customer changes to card 2",
      "The customer closes the card",
      "Attempt 2 fails on card 2: a closed card",
    ]
}

test "a blocked retry names the number that was reported, which needn't be the first" {
  steps = [(1, Move.close_card), (1, Move.same_card), (3, Move.first_card)].map(
    ((days, move)) => Step { move, days, after: :renewal }
  )
  story = play([1, 2, 3].map(day => on_day(day, :retry)), scripted(:declined, steps))
  expect beats(story).filter(beat => beat.symbol is :blocked).map(beat => beat.text) == [
    "No retry, since card 2 was reported as closed",
    "No retry, since card 1 is the same as card 2, which was reported as closed",
  ]
}

test "whatever the policy, no event or booking is left out or made up" (
  clauses: List<Clause>,
  customer: Customer,
  day: Days,
) {
  story = play(clauses, customer, last_day: day)
  all = beats(story)
  expect all.count(beat => beat.state is :happened)
    == story.invoice.log.size + story.private_moves.size

  for (state, bookings) in [
    (State.pending, story.invoice.pending),
    (State.canceled, story.invoice.canceled),
  ] {
    shown = all.filter(beat => beat.state == state).map(beat => (beat.day, "{beat.symbol.name}"))
    booked = Set.of(bookings.map(booking => (booking.day, "{booking.action.name}")))
    expect Set.of(shown) == booked and shown.size == booked.size
  }
}

test "a customer's moves are told in the order in which they're made" (
  customer: Customer,
  moves: List<(Move, Bool)>,
) {
  steps = moves
    .map(((move, is_later)) => Step { move, days: 1 + Int(is_later), after: :renewal })
    .sorted_by(step => step.days)

  // One more step at the end of a script can only add to the end of its story.
  var told = List<Text>()
  for count in 0..=steps.size {
    story = play([], Customer { ..copy customer, steps: steps[..count] }, last_day: 2)
    longer = beats(story).map(beat => beat.text)
    expect longer[..told.size] == told
    told = longer
  }
}
