// Puts a customer's script, and how it turned out, into words.
import ../rules/customer { Customer, Step }
import ../rules/flags { Flag }
import ../rules/invoice { Invoice }
import ./clause_words { days }

pub fn script(customer: Customer) -> Text {
  var sentences = customer.steps.map(step_sentence)
  if customer.payday is not :unpaid {
    how_often = if customer.payday is :weekly { "on Fridays" } else { "every other Friday" }
    sentences.insert(0, "Gets paid {how_often}, and it lasts {days(customer.money_days)}.")
  }

  if sentences.is_empty() { "Never responds." } else { sentences.join(" ") }
}

fn step_sentence(step: Step) -> Text {
  if step.after is :renewal { return "{step.move.label} on day {step.days}." }
  "{step.move.label} {days(step.days)} after {step.after.label}."
}

pub fn outcome(invoice: Invoice) -> Text {
  match invoice.status {
    :paid => "Paid on day {invoice.days_overdue}"
    :written_off => "Written off on day {invoice.days_overdue}"
    :overdue => "Never settled"
  }
}

// How things stand partway through a story.
pub fn so_far(invoice: Invoice) -> Text {
  if invoice.status is not :overdue { return outcome(invoice) }
  if invoice.is_suspended { "Suspended" } else { "Overdue" }
}

pub fn flag_detail(flag: Flag, invoice: Invoice) -> Text {
  match flag {
    :unwarned(day, none) => "Service stops on day {day}, and no warning came first."
    :unwarned(day, some(warned_on)) if warned_on == day =>
      "Service stops on day {day}, the same day as the warning."
    :unwarned(day, some(warned_on)) =>
      "Service stops on day {day}, only {days(day - warned_on)} after the warning."
    :overdue_forever => why_unsettled(invoice)
    :card_never_tried(day) => "A card is added on day {day}, and no retry reaches it."
  }
}

fn why_unsettled(invoice: Invoice) -> Text {
  if not invoice.pending.is_empty() {
    return "It's still being chased a year later, after {invoice.attempts()} attempts."
  }

  last = invoice.log.last() else panic("a log begins with the renewal")
  service = if invoice.is_suspended {
    "the invoice stays open"
  } else {
    "service stays on for free"
  }

  "Your rules do nothing after day {last.day}, and {service}."
}
