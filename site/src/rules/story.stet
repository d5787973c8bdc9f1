// Plays a policy against one customer, a day at a time.
import ./clause { Action, Clause, Facts, Trigger }
import ./customer { Customer, Move, Wallet, closed_cards_are_counted, is_cue }
import ./invoice { Booking, Invoice, continues, first_card }
import ./terms { Reason }

// An invoice that's still open after this many days counts as overdue forever.
pub const horizon = 365

// A move that the vendor doesn't hear of, so that it isn't in the invoice's log. It came after
// the log's first `entries_before` entries.
pub data PrivateMove { day: Int, move: Move, entries_before: Size }

pub type Story {
  pub readonly customer: Customer,
  pub readonly invoice: Invoice,
  wallet: Wallet,
  pub readonly private_moves: List<PrivateMove> = [],
  // The days on which the bank would have accepted the card on file.
  pub readonly good_days: List<Int> = [],
}
  // The invoice knows a card only by its number, so these tie the numbers to the customer's cards.
  claim @wallet.has(@invoice.original(@invoice.card))
  claim every card: Int {
    if @wallet.has(card) { card < @invoice.next_card }
  }
  claim every entry in @invoice.log {
    if entry.event is :declined(card, :closed) { @wallet.is_closed(@invoice.original(card)) }
  }
  // A card that's closed is in the wallet just once, and is never opened again.
  claim @wallet.closed_count() == @cards_closed()

// The story as it stands at the end of `last_day`, or when the invoice was settled.
pub fn play(clauses: [Clause], customer: Customer, last_day: Size = horizon) -> Story {
  // However often the card changes, an open invoice is as many days overdue as have gone by.
  claim if result.invoice.status is :overdue { result.invoice.days_overdue == last_day }
  claim result.invoice.days_overdue <= last_day and identical(result.customer, customer)

  // The last day is played to its end, like the others.
  claim every booking in result.invoice.pending { booking.day > last_day }

  // The harm: nobody puts off a deadline, whatever they do with their cards.
  claim every booking: Booking {
    if is_deadline(booking, clauses, customer) { result.invoice.honors(booking) }
  }

  // Nobody is written off early, or by a clause for another plan.
  claim is_all_warranted(result.invoice, clauses, customer)

  var story = Story { customer, invoice: Invoice(customer.reason), wallet: Wallet(customer.reason) }
  story.book_after_failure(clauses)
  story.run_bookings(clauses)
  for day in 0..last_day {
    invariant if story.invoice.status is :overdue { story.invoice.days_overdue == day }
    invariant story.invoice.days_overdue <= day and identical(story.customer, customer)
    invariant is_all_warranted(story.invoice, clauses, customer)
    invariant every booking: Booking {
      if is_deadline(booking, clauses, customer) { story.invoice.honors(booking) }
    }

    if story.invoice.status is not :overdue { break }
    story.invoice.next_day()
    story.run_script(clauses)
    story.run_bookings(clauses)
  }

  story
}

// Customers act in the morning, before anything that the vendor has booked for that day.
fn Story.run_script(edit self, clauses: [Clause]) {
  claim is_undisturbed(@invoice, old @invoice, clauses, @customer)
  claim identical(@customer, old @customer)
  claim if is_all_warranted(old @invoice, clauses, @customer) {
    is_all_warranted(@invoice, clauses, @customer)
  }

  for i in 0..@customer.steps.size {
    invariant is_undisturbed(@invoice, old @invoice, clauses, @customer)

    step = @customer.steps[i]
    cue = @invoice.log.first_where(entry => is_cue(step.after, entry.event)) else continue
    is_due = cue.day + step.days == @invoice.days_overdue
    if is_due and @invoice.status is :overdue { @make_move(step.move, clauses) }
  }
}

fn Story.make_move(edit self, move: Move, clauses: [Clause]) {
  proved require @invoice.status is :overdue
  claim is_undisturbed(@invoice, old @invoice, clauses, @customer)

  // The harm: a transfer that isn't recorded, so that the card is charged as well.
  claim (@invoice.status is :paid) == (move is :transfer)

  // The first card keeps its number when it's put back, and a card that's entered gets the next.
  claim match move {
    :first_card => @invoice.card == first_card
    :good_card | :empty_card | :same_card =>
      @invoice.card == old @invoice.next_card and not (old @wallet).has(@invoice.card)
    else => @invoice.card == old @invoice.card
  }

  // The harm: entering a card again mends it or spoils it, or any other card.
  claim if move is :same_card {
    @fault(@invoice.card) == old @fault(@invoice.card)
      and every card in first_card..@invoice.card { @fault(card) == old @fault(card) }
  }

  private_move = PrivateMove { day: @invoice.days_overdue, move, entries_before: @invoice.log.size }
  card = @invoice.original(@invoice.card)
  match move {
    :good_card => @add_card(none, clauses)
    :empty_card => @add_card(:no_funds, clauses)
    :same_card => @reenter_card(clauses)
    :first_card => @change_card(first_card, clauses)
    :transfer => @invoice.receive_transfer()
    :call_bank => if @wallet.mend(card) { @private_moves.push(private_move) }
    :close_card => if @wallet.close(card) { @private_moves.push(private_move) }
  }
}

fn Story.add_card(edit self, fault: Reason?, clauses: [Clause]) {
  proved require @invoice.status is :overdue and fault != :closed
  claim is_undisturbed(@invoice, old @invoice, clauses, @customer)

  card = @invoice.next_card
  @wallet.add(card, fault)
  @invoice.change_card(card)
  @book(clauses, :new_card)
}

fn Story.reenter_card(edit self, clauses: [Clause]) {
  proved require @invoice.status is :overdue
  claim is_undisturbed(@invoice, old @invoice, clauses, @customer)

  @invoice.reenter_card()
  @book(clauses, :new_card)
}

fn Story.change_card(edit self, card: Int, clauses: [Clause]) {
  proved require @wallet.has(@invoice.original(card))
  claim is_undisturbed(@invoice, old @invoice, clauses, @customer)

  if card == @invoice.card { return }
  @invoice.change_card(card)
  @book(clauses, :new_card)
}

fn Story.run_bookings(edit self, clauses: [Clause]) {
  proved require is_all_warranted(@invoice, clauses, @customer)
  claim @invoice.days_overdue == old @invoice.days_overdue
  claim every booking in @invoice.pending { booking.day > @invoice.days_overdue }
  claim is_all_warranted(@invoice, clauses, @customer)
  claim keeps_firm_bookings(@invoice, old @invoice, clauses, @customer)

  // A retry that's due does collect, if the bank would accept the card on file.
  spec would_pay = old @has_good_retry_due()
  claim if would_pay { @invoice.status is :paid }

  day = @invoice.days_overdue
  refusal = @wallet.refusal(@invoice.original(@invoice.card), @customer.has_wages(day))
  if refusal is none and @invoice.status is :overdue { @good_days.push(day) }
  if not @invoice.pending.any(booking => booking.day == day) { return }

  for done, action in Action.all {
    invariant if would_pay {
      if done == 0 { identical(@invoice, old @invoice) } else { @invoice.status is :paid }
    }

    // A failure books no second retry for today, so an action that has had its turn stays done.
    invariant every booking in @invoice.pending { booking.day > day or Int(booking.action) >= done }

    entries = @invoice.log.size
    @invoice.carry_out(action, refusal)
    if @invoice.log.get(entries)?.event is some(:declined(_, _)) { @book_after_failure(clauses) }
  }
}

// Only a failure changes the latest reason and the attempts, so booking the calendar clauses afresh
// at each one comes to the same as testing them on their day. It also lets a payment show what it
// has spared the customer.
fn Story.book_after_failure(edit self, clauses: [Clause]) {
  proved require @invoice.has_just_failed() and is_all_warranted(@invoice, clauses, @customer)
  claim is_all_warranted(@invoice, clauses, @customer)
  claim @invoice.differs_only_in_pending(old @invoice)
  claim every booking in @invoice.pending {
    (old @invoice.pending).has(booking) or not is_retry_on(booking, @invoice.days_overdue)
  }

  claim keeps_firm_bookings(@invoice, old @invoice, clauses, @customer)
  claim every booking: Booking {
    is_set_off = is_called_for(booking, clauses, :failure, @facts())
      or is_called_for(booking, clauses, :calendar, @facts())
    if is_set_off and booking.day >= @invoice.days_overdue { @invoice.honors(booking) }
  }

  for i, clause in clauses {
    invariant @invoice.differs_only_in_pending(old @invoice)
    invariant every booking in old @invoice.pending {
      @invoice.pending.has(booking) or clauses.get(booking.clause)?.trigger == :calendar
    }

    invariant every booking in @invoice.pending { (old @invoice.pending).has(booking) }

    if clause.trigger is :calendar { @invoice.withdraw(i) }
  }

  @book(clauses, :failure)
  @book(clauses, :calendar)
}

fn Story.book(edit self, clauses: [Clause], trigger: Trigger) {
  proved require trigger is :new_card or @invoice.has_just_failed()
  claim @invoice.differs_only_in_pending(old @invoice)
  claim continues(@invoice.pending, old @invoice.pending)
  claim every i in old @invoice.pending.size..@invoice.pending.size {
    is_called_for(@invoice.pending[i], clauses, trigger, @facts())
      and (trigger is :new_card or not is_retry_on(@invoice.pending[i], @invoice.days_overdue))
  }

  claim every booking: Booking {
    if is_called_for(booking, clauses, trigger, @facts())
        and booking.day >= @invoice.days_overdue
        and @invoice.status is :overdue {
      @invoice.honors(booking)
    }
  }

  facts = @facts()
  for i, clause in clauses {
    if clause.trigger != trigger or not clause.applies(facts) { continue }
    day = clause.due_day(facts)

    // Unless the card has just changed, today's one attempt is the failure that led here.
    is_second_attempt = clause.action is :retry and day == facts.days_overdue
    if is_second_attempt and trigger is not :new_card { continue }
    @invoice.book(Booking { day, action: clause.action, clause: i })
  }
}

fn Story.facts(self) -> Facts {
  // The clauses go by the invoice's own days and attempts, and not by any one card's.
  claim result.days_overdue == @invoice.days_overdue and result.attempts == @invoice.attempts()

  Facts {
    plan: @customer.plan,
    renewal_reason: @customer.reason,
    latest_reason: @invoice.reason,
    attempts: @invoice.attempts(),
    days_overdue: @invoice.days_overdue,
    due_on: @customer.due_on,
  }
}

// Whatever a customer does, card changes included, leaves the days overdue, the attempts and all
// that was scheduled as they were. All that it can add is what the clauses for a card change book.
spec fn is_undisturbed(
  invoice: Invoice,
  earlier: Invoice,
  clauses: [Clause],
  customer: Customer,
) -> Bool {
  facts = Facts {
    plan: customer.plan,
    renewal_reason: customer.reason,
    latest_reason: earlier.reason,
    attempts: earlier.attempts(),
    days_overdue: earlier.days_overdue,
    due_on: customer.due_on,
  }

  schedule = invoice.schedule()
  invoice.days_overdue == earlier.days_overdue
    and (invoice.status is :written_off) == (earlier.status is :written_off)
    and invoice.reason == earlier.reason
    and invoice.attempts() == earlier.attempts()
    and continues(invoice.log, earlier.log)
    and continues(schedule, earlier.schedule())
    and every i in earlier.schedule().size..schedule.size {
      is_called_for(schedule[i], clauses, :new_card, facts)
    }
}

// How many cards the customer has really closed, counting one that the renewal found closed.
spec fn Story.cards_closed(self) -> Int {
  Int(@customer.reason is :closed) + @private_moves.count(it => it.move is :close_card)
}

// What's wrong with the card that has this number. It's none if no card has.
spec fn Story.fault(self, card: Int) -> Reason?? { @wallet.fault(@invoice.original(card)) }

spec fn Story.has_good_retry_due(self) -> Bool {
  day = @invoice.days_overdue
  @invoice.pending.any(booking => is_retry_on(booking, day))
    and @wallet.refusal(@invoice.original(@invoice.card), @customer.has_wages(day)) is none
}

spec fn is_retry_on(booking: Booking, day: Int) -> Bool {
  booking.action is :retry and booking.day == day
}

// Whether this is what its clause says to do, when it's set off with these facts.
spec fn is_called_for(booking: Booking, clauses: [Clause], trigger: Trigger, facts: Facts) -> Bool {
  clauses.get(booking.clause) is some(clause)
    and clause.trigger == trigger
    and clause.applies(facts)
    and booking.action == clause.action
    and booking.day == clause.due_day(facts)
}

// Whether its clause has this action, covers the customer's plan and has waited its days.
spec fn is_warranted(booking: Booking, clauses: [Clause], customer: Customer) -> Bool {
  clauses.get(booking.clause) is some(clause)
    and clause.action == booking.action
    and clause.plans.has(customer.plan)
    and clause.days <= booking.day
}

// Whether that's true of all that's pending, and of any write-off.
spec fn is_all_warranted(invoice: Invoice, clauses: [Clause], customer: Customer) -> Bool {
  (every booking in invoice.pending { is_warranted(booking, clauses, customer) })
    and every entry in invoice.log {
      if entry.event is :written_off {
        entry.clause is some(clause)
          and is_warranted(
            Booking { day: entry.day, action: :write_off, clause },
            clauses,
            customer,
          )
      }
    }
}

// Whether a clause names this day for this customer, whatever they go on to do, as in "Suspend on
// day 14". A warning or a cut-off only has to fit the reason that their renewal failed.
spec fn is_deadline(booking: Booking, clauses: [Clause], customer: Customer) -> Bool {
  clause = clauses.get(booking.clause) else return false
  fits_reason = if clause.action is :warn | :suspend | :write_off {
    clause.reasons.has(customer.reason)
  } else {
    every reason: Reason { clause.reasons.has(reason) }
  }

  is_its_day = if clause.weekday is some(weekday) {
    clause.delay() <= booking.day < clause.delay() + 7
      and (Int(customer.due_on) + booking.day).floor_mod(7) == Int(weekday)
  } else {
    booking.day == clause.delay()
  }

  clause.is_on
    and clause.trigger is :calendar
    and clause.plans.has(customer.plan)
    and fits_reason
    and clause.attempts.from <= 1
    and clause.attempts.to is none
    and booking.action == clause.action
    and is_its_day
}

// A failed attempt can change a booking only if it's from a calendar clause that isn't a deadline.
spec fn keeps_firm_bookings(
  invoice: Invoice,
  earlier: Invoice,
  clauses: [Clause],
  customer: Customer,
) -> Bool {
  every booking: Booking {
    is_firm =
      clauses.get(booking.clause)?.trigger != :calendar or is_deadline(booking, clauses, customer)
    if is_firm and earlier.honors(booking) { invoice.honors(booking) }
  }
}

// The harm, without any card's number: each closed card goes to the bank at most once.
pub proof fn a_closed_card_is_never_retried(story: Story) {
  claim story.invoice.log.count(entry => entry.event is :declined(_, :closed))
    <= story.cards_closed()

  reports = story.invoice.log.filter(entry => entry.event is :declined(_, :closed))

  // No card is reported twice, and each is one that the customer has closed.
  cards = reports.map(entry => story.invoice.original(entry.event.card_tried() else 0))
  closed_cards_are_counted(story.wallet, cards)
}
