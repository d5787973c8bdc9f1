// One overdue invoice. Other files can read it, but only the functions here can change it, so its
// claims hold whatever clauses and customers drive it.
import ./clause { Action }
import ./terms { Reason }

// Cards are numbered from 1, in the order in which the customer entered them. One that's entered
// again gets another number.
pub const first_card = 1

pub type Event =
  | declined(card: Int, reason: Reason)
  | charged(card: Int)
  | transferred
  | retry_blocked(card: Int)
  | card_changed(card: Int)
  | card_reentered(old_card: Int, card: Int)
  | reminded
  | asked_for_card
  | warned
  | suspended
  | written_off

// `clause` is the position in the policy of the clause that was behind this, if any was.
pub data Entry { day: Int, event: Event, clause: Size? = none }

// An action that a clause has asked for, and that hasn't happened yet.
pub data Booking { day: Int, action: Action, clause: Size }

pub type Status = overdue | paid | written_off

pub fn Event.is_payment(self) -> Bool { self is :charged(_) | :transferred }

// The card that went to the bank, if this was an attempt.
pub fn Event.card_tried(self) -> Int? {
  match self {
    :declined(card, _) | :charged(card) => card
    else => none
  }
}

// The card that was put on file, if this was a card change.
pub fn Event.new_card(self) -> Int? {
  match self {
    :card_changed(card) | :card_reentered(_, card) => card
    else => none
  }
}

pub type Invoice {
  pub readonly days_overdue: Int,
  pub readonly status: Status = :overdue,
  pub readonly is_suspended: Bool = false,
  pub readonly card: Int = first_card,
  pub readonly next_card: Int = first_card + 1,
  // For each number under which a card was entered again, the one that it had first.
  originals: Map<Int, Int> = Map(),
  // Why the latest attempt failed.
  pub readonly reason: Reason,
  pub readonly log: List<Entry>,
  pub readonly pending: List<Booking> = [],
  // What was still pending when the invoice was paid or written off.
  pub readonly canceled: List<Booking> = [],
}
  // A payment is the last thing that ever happens to an invoice, so there can't be two.
  claim every i, entry in @log {
    if entry.event.is_payment() { i == @log.size - 1 }
  }
  claim (@status is :paid) == @log.any(entry => entry.event.is_payment())
  claim if @status is :overdue { @canceled.is_empty() } else { @pending.is_empty() }
  // The flags read the log and the page shows these fields, so the two have to agree.
  claim @is_suspended == @log.any(entry => entry.event is :suspended)
  claim (@status is :written_off) == @log.any(entry => entry.event is :written_off)
  claim if @status is not :overdue { @log.last()?.day == @days_overdue }
  // Nothing follows a write-off either, and service is suspended at most once.
  claim every i, entry in @log {
    if entry.event is :written_off { i == @log.size - 1 }
  }
  claim @log.count(entry => entry.event is :suspended) <= 1
  claim if @is_suspended { @pending.all(booking => booking.action is not :suspend) }
  // Once a card has been reported as closed, it never goes to the bank again, under any number.
  claim every later in 0..@log.size {
    every earlier in 0..later {
      if @log[earlier].event is :declined(card, :closed)
          and @log[later].event.card_tried() is some(tried) {
        @original(tried) != @original(card)
      }
    }
  }
  // The number that a card is entered again as is the same card as the one that it replaces.
  claim every entry in @log {
    if entry.event is :card_reentered(old_card, card) {
      old_card < card < @next_card and @original(card) == @original(old_card)
    }
  }
  // The next number has never been used.
  claim first_card < @next_card and @card < @next_card
  claim every card, _ in @originals { first_card < card < @next_card }
  claim every entry in @log {
    if entry.event.card_tried() is some(card) { card < @next_card }
  }
  // The count of days overdue never goes back.
  claim every entry in @log { 0 <= entry.day <= @days_overdue }
  claim every i in 1..@log.size { @log[i - 1].day <= @log[i].day }
  claim @days_overdue >= 0
  // No booking is passed over.
  claim every booking in @pending { booking.day >= @days_overdue }
  claim every booking in @canceled { booking.day >= @days_overdue }

// A log is only ever added to, so no payment and no closed card can be forgotten.
pub spec fn continues<T: Exact>(list: [T], earlier: [T]) -> Bool {
  list.size >= earlier.size and every i in 0..earlier.size { list[i] == earlier[i] }
}

// Whether this is how the log records that action.
spec fn records(event: Event, action: Action) -> Bool {
  match action {
    :retry => event is :declined(_, _) | :charged(_) | :retry_blocked(_)
    :remind => event is :reminded
    :ask_for_card => event is :asked_for_card
    :warn => event is :warned
    :suspend => event is :suspended
    :write_off => event is :written_off
  }
}

// What's still to come, or what was when the invoice was settled.
pub spec fn Invoice.schedule(self) -> [Booking] {
  if @status is :overdue { @pending } else { @canceled }
}

// Whether this action happened on its day, or is on the schedule for it. A suspension may also
// have come sooner.
pub spec fn Invoice.honors(self, booking: Booking) -> Bool {
  @schedule().has(booking) or @log.any(entry => {
    records(entry.event, booking.action)
      and (entry.day == booking.day or (booking.action is :suspend and entry.day < booking.day))
  })
}

pub spec fn Invoice.differs_only_in_pending(self, other: Invoice) -> Bool {
  identical(self, Invoice { ..other, pending: @pending })
}

// Whether the last thing that happened was an attempt that failed today.
pub spec fn Invoice.has_just_failed(self) -> Bool {
  @log.last() is some(entry) and entry.day == @days_overdue and entry.event is :declined(_, _)
}

// An invoice begins on day 0, with its renewal failing.
pub fn Invoice.new(reason: Reason) -> Invoice {
  claim result.log == [Entry { day: 0, event: :declined(first_card, reason) }]

  Invoice { days_overdue: 0, reason, log: [Entry { day: 0, event: :declined(first_card, reason) }] }
}

pub fn Invoice.attempts(self) -> Int { @log.count(entry => entry.event.card_tried() is not none) }

// The number that this card had first, which is the same for all of its numbers.
pub fn Invoice.original(self, card: Int) -> Int { @originals.get(card) else card }

// The report may have been about any of the card's numbers.
pub fn Invoice.closure_report(self, card: Int) -> Entry? {
  @log.first_where(
    entry => entry.event is :declined(tried, :closed) and @original(tried) == @original(card)
  )
}

pub fn Invoice.next_day(edit self) {
  proved require every booking in @pending { booking.day > @days_overdue }
  claim @days_overdue == old @days_overdue + if old @status is :overdue { 1 } else { 0 }
  claim identical(self, Invoice { ..old self, days_overdue: @days_overdue })

  if @status is :overdue { @days_overdue += 1 }
}

// Ignores a booking that could never be carried out.
pub fn Invoice.book(edit self, booking: Booking) {
  claim identical(self, Invoice { ..old self, pending: @pending })
  claim @pending == old @pending or @pending == old @pending + [booking]
  claim if @status is :overdue and booking.day >= @days_overdue { @honors(booking) }

  if @status is not :overdue or booking.day < @days_overdue { return }
  if booking.action is :suspend and @is_suspended { return }
  if not @pending.has(booking) { @pending.push(booking) }
}

// Takes back whatever one clause has booked.
pub fn Invoice.withdraw(edit self, clause: Size) {
  // So no caller can take a booking back because the card has changed.
  proved require @has_just_failed()
  claim identical(self, Invoice { ..old self, pending: @pending })
  claim @pending == (old @pending).filter(booking => booking.clause != clause)

  @pending.retain(booking => booking.clause != clause)
}

pub fn Invoice.change_card(edit self, card: Int) {
  // The days overdue and everything that's scheduled stay as they were.
  claim identical(self, Invoice { ..old self, card: @card, next_card: @next_card, log: @log })
  claim @attempts() == old @attempts() and continues(@log, old @log)
  claim if old @status is :overdue { @card == card }

  if @status is not :overdue or card == @card { return }
  @card = card
  @next_card = max(@next_card, card + 1)
  @log.push(Entry { day: @days_overdue, event: :card_changed(card) })
}

// Saves the card on file under the next number.
pub fn Invoice.reenter_card(edit self) {
  proved require @status is :overdue
  claim @card == old @next_card and @next_card == @card + 1
  claim @log == old @log + [Entry { day: @days_overdue, event: :card_reentered(old @card, @card) }]

  // The days overdue and everything that's scheduled stay as they were.
  claim identical(self, Invoice {
    ..old self,
    card: @card,
    next_card: @next_card,
    originals: @originals,
    log: @log,
  })

  claim @attempts() == old @attempts() and continues(@log, old @log)
  claim every card: Int {
    if card != @card { @original(card) == old @original(card) }
  }

  (old_card, card) = (@card, @next_card)
  @originals[card] = @original(old_card)
  @card = card
  @next_card += 1
  @log.push(Entry { day: @days_overdue, event: :card_reentered(old_card, card) })
}

pub fn Invoice.receive_transfer(edit self) {
  claim continues(@log, old @log)
  claim @days_overdue == old @days_overdue and @attempts() == old @attempts()
  claim if old @status is :overdue {
    @status is :paid and @canceled == old @pending
  } else {
    identical(self, old self)
  }

  if @status is :overdue {
    @settle(:paid, Entry { day: @days_overdue, event: :transferred })
  }
}

// Carries out this action if it's booked for today, and just once, however many clauses booked it.
// `refusal` is why the bank would turn the card down today, if it would.
pub fn Invoice.carry_out(edit self, action: Action, refusal: Reason?) {
  spec is_due = any booking in old @pending {
    booking.day == old @days_overdue and booking.action == action
  }

  claim if not is_due { identical(self, old self) }
  claim @days_overdue == old @days_overdue and continues(@log, old @log)

  // What's due adds one entry, for today, under a clause that booked it.
  claim if is_due {
    entry = @log[old @log.size]
    @log.size == old @log.size + 1
      and entry.day == @days_overdue
      and records(entry.event, action)
      and entry.clause is some(by)
      and (old @pending).has(Booking { day: entry.day, action, clause: by })
  }

  // All the other bookings stay, apart from a second suspension. If this settles the invoice, as a
  // card payment does, each of them is recorded as canceled.
  claim if is_due {
    others = (old @pending).filter(it => it.day != @days_overdue or it.action != action)
    if @status is not :overdue {
      @canceled == others
    } else if action is :suspend {
      @pending == others.filter(it => it.action is not :suspend)
    } else {
      @pending == others
    }
  }

  claim every booking: Booking {
    if old @honors(booking) { @honors(booking) }
  }

  // A retry that's due does collect from a good card, unless that was reported as closed.
  claim if is_due and action is :retry and refusal is none {
    (@status is :paid) == not (old @log).any(
      it => it.event is :declined(card, :closed) and @original(card) == @original(@card)
    )
  }

  // The log names the card on file and the bank's real answer, and nothing else collects.
  claim @card == old @card and @next_card == old @next_card
  claim every card: Int { @original(card) == old @original(card) }
  claim if is_due {
    match @log[old @log.size].event {
      :declined(card, reason) => card == @card and refusal == reason and @reason == reason
      :charged(card) => card == @card and refusal is none
      else => @reason == old @reason
    }
  }

  // When the bank reports a card as closed, that goes on record.
  claim if is_due and action is :retry and refusal == :closed {
    @log.any(it => it.event is :declined(card, :closed) and @original(card) == @original(@card))
  }

  day = @days_overdue
  clause = @pending.first_where(it => it.day == day and it.action == action)?.clause else return
  @pending.retain(it => it.day != day or it.action != action)

  match action {
    :retry => @retry(refusal, clause)
    :remind => @log.push(Entry { day, event: :reminded, clause })
    :ask_for_card => @log.push(Entry { day, event: :asked_for_card, clause })
    :warn => @log.push(Entry { day, event: :warned, clause })
    :suspend => @suspend(clause)
    :write_off => @settle(:written_off, Entry { day, event: :written_off, clause })
  }
}

fn Invoice.retry(edit self, refusal: Reason?, clause: Size) {
  require @status is :overdue

  day = @days_overdue
  if @closure_report(@card) is not none {
    @log.push(Entry { day, event: :retry_blocked(@card), clause })
  } else if refusal is some(reason) {
    @reason = reason
    @log.push(Entry { day, event: :declined(@card, reason), clause })
  } else {
    @settle(:paid, Entry { day, event: :charged(@card), clause })
  }
}

fn Invoice.suspend(edit self, clause: Size) {
  require @status is :overdue and not @is_suspended

  @is_suspended = true
  @pending.retain(booking => booking.action is not :suspend)
  @log.push(Entry { day: @days_overdue, event: :suspended, clause })
}

fn Invoice.settle(edit self, status: Status, entry: Entry) {
  require @status is :overdue and entry.day == @days_overdue
  require (status is :paid and entry.event.is_payment())
    or (status is :written_off and entry.event is :written_off)
  require if entry.event.card_tried() is some(card) {
    card == @card and @closure_report(card) is none
  }

  @status = status
  @canceled = replace(edit @pending, [])
  @log.push(entry)
}

// The harm that the claims above are there to prevent.
pub proof fn is_never_collected_twice(invoice: Invoice) {
  claim every i, a in invoice.log {
    every j, b in invoice.log {
      if a.event.is_payment() and b.event.is_payment() { i == j }
    }
  }
}

// What it means for a customer that a cut-off is honored: once its day is past, it has happened.
pub proof fn a_cut_off_is_never_late(invoice: Invoice, booking: Booking) {
  require invoice.honors(booking)

  claim if booking.action is :write_off { invoice.days_overdue <= booking.day }
  claim if booking.action is :suspend and booking.day < invoice.days_overdue {
    invoice.log.any(entry => entry.event is :suspended and entry.day <= booking.day)
  }
}

// The claims lean on these two helpers, so this pins down what they mean.
pub proof fn payments_and_attempts(card: Int, reason: Reason) {
  claim Event.charged(card).is_payment() and Event.transferred.is_payment()
  claim Event.charged(card).card_tried() == card
  claim Event.declined(card, reason).card_tried() == card
}
