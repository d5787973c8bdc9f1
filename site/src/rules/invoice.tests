fn events(invoice: Invoice) -> List<(Int, Event)> {
  invoice.log.map(entry => (entry.day, entry.event))
}

fn retry_tomorrow(edit invoice: Invoice, refusal: Reason?) {
  invoice.next_day()
  invoice.book(Booking { day: invoice.days_overdue, action: :retry, clause: 0 })
  invoice.carry_out(:retry, refusal)
}

test "a transfer cancels the retry and the notice that are pending" {
  var invoice = Invoice(:no_funds)
  invoice.book(Booking { day: 1, action: :retry, clause: 0 })
  invoice.book(Booking { day: 5, action: :warn, clause: 1 })
  invoice.next_day()
  invoice.receive_transfer()
  invoice.carry_out(:retry, none)
  invoice.receive_transfer()

  expect events(invoice) == [(0, :declined(1, :no_funds)), (1, :transferred)]
  expect invoice.pending.is_empty()
  expect invoice.canceled.map(booking => booking.action) == [:retry, :warn]
}

test "a card payment cancels a later retry too" {
  var invoice = Invoice(:no_funds)
  later = [
    Booking { day: 1, action: :warn, clause: 1 },
    Booking { day: 4, action: :retry, clause: 2 },
  ]
  for booking in later { invoice.book(booking) }
  retry_tomorrow(edit invoice, none)

  expect events(invoice) == [(0, :declined(1, :no_funds)), (1, :charged(1))]
  expect invoice.pending.is_empty() and invoice.canceled == later
}

test "two clauses that book a retry for one day make one attempt" {
  var invoice = Invoice(:no_funds)
  invoice.book(Booking { day: 1, action: :retry, clause: 0 })
  invoice.book(Booking { day: 1, action: :retry, clause: 1 })
  invoice.next_day()
  invoice.carry_out(:retry, :declined)
  invoice.carry_out(:retry, :declined)

  expect invoice.attempts() == 2 and invoice.reason == :declined
}

test "a closed card isn't retried, even when it's put back after another" {
  var invoice = Invoice(:closed)
  retry_tomorrow(edit invoice, none)
  invoice.change_card(2)
  retry_tomorrow(edit invoice, :no_funds)
  invoice.change_card(1)
  retry_tomorrow(edit invoice, none)

  expect events(invoice) == [
    (0, :declined(1, :closed)),
    (1, :retry_blocked(1)),
    (1, :card_changed(2)),
    (2, :declined(2, :no_funds)),
    (2, :card_changed(1)),
    (3, :retry_blocked(1)),
  ]
  expect invoice.days_overdue == 3 and invoice.attempts() == 2
}

test "service is suspended only once" {
  var invoice = Invoice(:expired)
  invoice.book(Booking { day: 0, action: :suspend, clause: 0 })
  invoice.book(Booking { day: 4, action: :suspend, clause: 1 })
  invoice.carry_out(:suspend, none)
  invoice.book(Booking { day: 6, action: :suspend, clause: 2 })

  expect invoice.is_suspended and invoice.pending.is_empty()
}
