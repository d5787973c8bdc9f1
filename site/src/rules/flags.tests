import ./clause { Clause, Span }
import ./customer { Customer, Step }
import ./rule_helpers { move_on_day, on_day, scripted, silent }
import ./run { run }
import ./story { play }
import ./terms { Reason }

fn flags_for(clauses: [Clause], customer: Customer = silent(:expired)) -> List<Flag> {
  flags(play(clauses, customer).invoice, 3)
}

test "a warning has to come the full number of days ahead" {
  ending = [on_day(10, :suspend), on_day(20, :write_off)]
  expect flags_for(ending + [on_day(7, :warn)]) == []
  expect flags_for(ending + [on_day(8, :warn)]) == [:unwarned(10, 8)]
  expect flags_for(ending + [on_day(10, :warn)]) == [:unwarned(10, 10)]
  expect flags_for(ending + [on_day(11, :warn)]) == [:unwarned(10, none)]
}

test "a reminder isn't a warning, and a write-off needs one too" {
  expect flags_for([on_day(1, :remind), on_day(20, :write_off)]) == [:unwarned(20, none)]
}

test "paying later doesn't excuse a suspension that came without warning" {
  payer = scripted(:expired, [Step { move: :transfer, days: 1, after: :suspension }])
  expect flags_for([on_day(5, :suspend)], customer: payer) == [:unwarned(5, none)]
}

test "silence, a suspension and endless retries all leave an invoice overdue forever" {
  expect flags_for([]) == [:overdue_forever]
  expect flags_for([on_day(1, :warn), on_day(9, :suspend)]) == [:overdue_forever]
  expect flags_for([Clause { action: :retry, trigger: :failure, days: 7 }]) == [:overdue_forever]
}

const write_off_on_day_20 = [on_day(1, :warn), on_day(20, :write_off)]

test "a new card is flagged until it's tried" {
  swapper = scripted(:expired, [move_on_day(4, :empty_card)])
  expect flags_for(write_off_on_day_20, customer: swapper) == [:card_never_tried(4)]
  expect flags_for(write_off_on_day_20 + [on_day(4, :retry)], customer: swapper) == []
}

test "a new card that's never tried is flagged, though the customer goes back to their first" {
  reason = each(Reason.closed, Reason.expired)
  returner = scripted(reason, [move_on_day(4, :good_card), move_on_day(6, :first_card)])
  expect flags_for(write_off_on_day_20 + [on_day(8, :retry)], customer: returner)
    == [:card_never_tried(4)]
}

test "going back to a card that has been tried isn't flagged" {
  returner = scripted(:expired, [move_on_day(4, :empty_card), move_on_day(10, :first_card)])
  expect flags_for(write_off_on_day_20 + [on_day(8, :retry)], customer: returner) == []
}

test "a card that's replaced on the day that it's added isn't flagged, as no rule could try it" {
  hopper = scripted(:expired, [move_on_day(4, :good_card), move_on_day(4, :empty_card)])
  expect flags_for(write_off_on_day_20 + [on_day(4, :retry)], customer: hopper) == []
}

test "an attempt under an earlier number counts, even one that finds the card closed" {
  steps = [move_on_day(1, :close_card), move_on_day(2, :same_card), move_on_day(3, :first_card)]
  returner = scripted(:expired, steps)
  expect flags_for(write_off_on_day_20, customer: returner) == [:card_never_tried(2)]
  expect flags_for(write_off_on_day_20 + [on_day(3, :retry)], customer: returner) == []
}

test "a late warning doesn't suspend anyone" {
  invoice = play([on_day(60, :warn)], silent(:expired)).invoice
  expect not invoice.is_suspended and flags(invoice, 3) == [:overdue_forever]
}

test "forever is 365 days" {
  // With a retry every 52 days, the eighth attempt is on day 364.
  chase = Clause { action: :retry, trigger: :failure, days: 52 }
  ending = Clause { action: :write_off, trigger: :failure, days: 1, attempts: Span { from: 8 } }
  expect run([on_day(1, :warn), chase, ending], silent(:expired), 3).flags == []
  expect run([on_day(1, :warn), chase, Clause { ..ending, days: 2 }], silent(:expired), 3).flags
    == [:overdue_forever]
  expect run([chase, ending], silent(:expired), 3).flags == [:unwarned(365, none)]
}
