// Retells a story as a list of beats, which both the timeline and the diary draw.
import ../rules/clause { Action }
import ../rules/invoice { Booking, Entry, Event, Invoice }
import ../rules/story { PrivateMove, Story }

// The three rows of a timeline, from the top.
pub type Row = vendor | money | customer

pub table Symbol | row: Row  | label: Str {
  declined       | :money    | "Attempt failed"
  paid           | :money    | "Paid"
  blocked        | :money    | "Retry blocked"
  retry          | :money    | "Retry"
  remind         | :vendor   | "Reminder"
  ask_for_card   | :vendor   | "Card request"
  warn           | :vendor   | "Warning"
  suspend        | :vendor   | "Suspension"
  write_off      | :vendor   | "Write-off"
  new_card       | :customer | "Card changed"
  call_bank      | :customer | "Bank called"
  close_card     | :customer | "Card closed"
}

pub type State = happened | pending | canceled

pub data Beat {
  day: Int,
  symbol: Symbol,
  text: Text,
  state: State = :happened,
  clause: Size? = none,
}

// In the order in which things happened. On each day, what never happened comes last.
pub fn beats(story: Story) -> List<Beat> {
  invoice = story.invoice
  var all = List<Beat>(), attempts = 0
  for i, entry in invoice.log {
    if entry.event.card_tried() is not none { attempts += 1 }
    all.push(logged_beat(invoice, entry, attempts))
    all.append(story.private_moves.filter(move => move.entries_before == i + 1).map(private_beat))
  }

  all.append(booked_beats(invoice, invoice.pending, :pending))
  all.append(booked_beats(invoice, invoice.canceled, :canceled))
  all.sorted_by(beat => beat.day)
}

fn private_beat(private: PrivateMove) -> Beat {
  if private.move is :close_card {
    Beat { day: private.day, symbol: :close_card, text: "The customer closes the card" }
  } else {
    Beat { day: private.day, symbol: :call_bank, text: "The customer sorts it out with the bank" }
  }
}

fn logged_beat(invoice: Invoice, entry: Entry, attempt: Int) -> Beat {
  (symbol, text) = describe(invoice, entry.event, attempt)
  Beat { day: entry.day, symbol, text, clause: entry.clause }
}

fn describe(invoice: Invoice, event: Event, attempt: Int) -> (Symbol, Text) {
  match event {
    :declined(_, reason) if attempt == 1 => (:declined, "The renewal fails: {reason.phrase}")
    :declined(card, reason) =>
      (:declined, "Attempt {attempt} fails on card {card}: {reason.phrase}")
    :charged(card) => (:paid, "Attempt {attempt} collects the payment from card {card}")
    :transferred => (:paid, "The customer pays by bank transfer")
    :retry_blocked(card) => (:blocked, why_blocked(invoice, card))
    :card_changed(card) => (:new_card, "The customer changes to card {card}")
    :card_reentered(old_card, card) =>
      (:new_card, "The customer enters card {old_card} again, as card {card}")
    :reminded => (:remind, "A reminder is sent")
    :asked_for_card => (:ask_for_card, "A new card is asked for")
    :warned => (:warn, "A warning of suspension is sent")
    :suspended => (:suspend, "Service is suspended")
    :written_off => (:write_off, "The subscription is canceled, and the invoice written off")
  }
}

fn why_blocked(invoice: Invoice, card: Int) -> Text {
  reported = invoice.closure_report(card)?.event.card_tried() else panic("a report blocked it")
  if reported == card { return "No retry, since card {card} was reported as closed" }
  "No retry, since card {card} is the same as card {reported}, which was reported as closed"
}

// Several clauses may book one action for one day, and it would only happen once.
fn booked_beats(invoice: Invoice, bookings: [Booking], state: State) -> List<Beat> {
  var found = List<Beat>()
  for booking in bookings.sorted_by(it => Int(it.action)) {
    symbol = symbol_for(booking.action)
    if found.any(beat => beat.day == booking.day and beat.symbol == symbol) { continue }
    text = match (state, invoice.status) {
      (:pending, _) => "A {booking.action.noun} is scheduled"
      (_, :paid) => "The payment canceled this {booking.action.noun}"
      else => "The write-off canceled this {booking.action.noun}"
    }

    found.push(Beat { day: booking.day, symbol, text, state, clause: booking.clause })
  }

  found
}

pub table symbol_for(action: Action) -> Symbol {
  :retry        => :retry
  :remind       => :remind
  :ask_for_card => :ask_for_card
  :warn         => :warn
  :suspend      => :suspend
  :write_off    => :write_off
}
