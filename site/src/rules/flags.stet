// Reads a finished story for the ways in which a policy has let a customer down.
import ./invoice { Entry, Invoice, first_card }

pub const max_warning_days = 14

pub type WarningDays = Int where 1 <= it <= max_warning_days

pub type Flag =
  // `warned_on` is the day of a warning that came first, but too late to be fair.
  | unwarned(cut_off_on: Int, warned_on: Int?)
  | overdue_forever
  | card_never_tried(changed_on: Int)

// A minor flag is shown as a caution, and the others as faults.
pub table FlagKind | title: Str                  | is_minor: Bool {
  unwarned         | "Suspended without warning" | false
  overdue_forever  | "Overdue forever"           | false
  card_never_tried | "New card never tried"      | true
}

pub fn Flag.kind(self) -> FlagKind {
  match self {
    :unwarned(_, _) => :unwarned
    :overdue_forever => :overdue_forever
    :card_never_tried(_) => :card_never_tried
  }
}

// A write-off ends the subscription, so it cuts off anyone who wasn't suspended already.
pub fn is_cut_off(entry: Entry) -> Bool { entry.event is :suspended | :written_off }

pub spec fn is_cut_off_unwarned(log: [Entry], warning_days: Int) -> Bool {
  any cut in log {
    cut.event is :suspended | :written_off
      and not log.any(it => it.event is :warned and it.day + warning_days <= cut.day)
  }
}

// The invoice is unpaid, and a card that might have paid it never went to the bank.
pub spec fn has_untried_card(invoice: Invoice) -> Bool {
  invoice.status is not :paid and any i in 0..invoice.log.size { adds_untried_card(invoice, i) }
}

// Going back to the first card adds none. No clause could try a card that has been reported as
// closed, or one that's replaced on the same morning, so those don't count.
spec fn adds_untried_card(invoice: Invoice, i: Int) -> Bool {
  log = invoice.log
  log[i].event is :card_changed(card) | :card_reentered(_, card)
    and card != first_card
    and (every earlier in 0..i {
      if log[earlier].event is :declined(reported, :closed) {
        invoice.original(reported) != invoice.original(card)
      }
    })
    and every later in i + 1..log.size {
      match log[later].event {
        :declined(tried, _) | :charged(tried) => invoice.original(tried) != invoice.original(card)
        :card_changed(_) | :card_reentered(_, _) => log[later].day != log[i].day
        else => true
      }
    }
}

spec fn is_latest_untried(invoice: Invoice, day: Int) -> Bool {
  (any i, entry in invoice.log { entry.day == day and adds_untried_card(invoice, i) })
    and every i, entry in invoice.log {
      if adds_untried_card(invoice, i) { entry.day <= day }
    }
}

// Each kind is raised at most once, and the worst comes first.
pub spec fn is_worst_first(flags: [Flag]) -> Bool {
  every later in 0..flags.size {
    every earlier in 0..later { severity(flags[earlier]) > severity(flags[later]) }
  }
}

// Each kind of flag has its own.
pub spec fn severity(flag: Flag) -> Int {
  match flag {
    :unwarned(_, _) => 3
    :overdue_forever => 2
    :card_never_tried(_) => 1
  }
}

pub fn flags(invoice: Invoice, warning_days: WarningDays) -> List<Flag> {
  // An invoice that's still open has to have been played for the whole year.
  proved require invoice.status is not :overdue or invoice.days_overdue == 365
  claim result.any(flag => flag is :unwarned(_, _))
    == is_cut_off_unwarned(invoice.log, warning_days)
  claim result.has(:overdue_forever) == (invoice.status is :overdue)
  claim result.any(flag => flag is :card_never_tried(_)) == has_untried_card(invoice)
  claim every flag in result {
    if flag is :card_never_tried(day) { is_latest_untried(invoice, day) }
  }

  claim is_worst_first(result)

  var found = List<Flag>()
  if unwarned(invoice, warning_days) is some(flag) { found.push(flag) }
  if invoice.status is :overdue { found.push(:overdue_forever) }
  if untried_card(invoice) is some(day) { found.push(:card_never_tried(day)) }
  found
}

fn unwarned(invoice: Invoice, warning_days: WarningDays) -> Flag? {
  claim (result is not none) == is_cut_off_unwarned(invoice.log, warning_days)

  // The days that it gives are those of the first cut-off, and of a warning that came no later.
  claim if result is some(flag) {
    flag is :unwarned(day, warned_on)
      and invoice.log.first_where(it => it.event is :suspended | :written_off)?.day == day
      and warned_on == invoice.log.first_where(it => it.event is :warned and it.day <= day)?.day
  }

  cut_off = try invoice.log.first_where(is_cut_off)
  warning = invoice.log.first_where(entry => entry.event is :warned and entry.day <= cut_off.day)
  if warning is some(entry) and cut_off.day - entry.day >= warning_days { return none }
  :unwarned(cut_off.day, warning?.day)
}

// The day on which an unpaid customer added a card that was never tried, or the last such card.
fn untried_card(invoice: Invoice) -> Int? {
  claim (result is not none) == has_untried_card(invoice)
  claim if result is some(day) { is_latest_untried(invoice, day) }

  if invoice.status is :paid { return none }
  log = invoice.log
  for i, entry in reverse log {
    // Nothing after this entry adds a card that went untried.
    invariant every later in i + 1..log.size { not adds_untried_card(invoice, later) }

    card = entry.event.new_card() else continue
    if card == first_card or invoice.closure_report(card) is not none { continue }
    since = log[i + 1..]
    is_replaced = since.any(it => it.day == entry.day and it.event.new_card() is not none)
    is_tried = since.any(
      it => it.event.card_tried() is some(tried)
        and invoice.original(tried) == invoice.original(card)
    )
    if not is_replaced and not is_tried { return entry.day }
  }

  none
}

// Suggested fixes go by `kind`, and their claim by `severity`, so the two have to agree.
pub proof fn kinds_agree(a: Flag, b: Flag) {
  claim (a.kind() == b.kind()) == (severity(a) == severity(b))
}
