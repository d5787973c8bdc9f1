// The stress test: each of a set of scripts, on every plan, with the renewal on every weekday. A
// policy that suits a handful of customers can still fail the one whose renewal is a day later.
import ./customer { Cue, Customer, Delay, Move, Name, Step }
import ./flags { FlagKind }
import ./run { Run }
import ./terms { Plan, Reason, Weekday }

fn script(name: Name, reason: Reason, steps: [Step] = []) -> Customer {
  Customer { name, plan: :starter, reason, steps }
}

fn step(move: Move, days: Delay, after: Cue) -> Step { Step { move, days, after } }

pub const scripts: List<Customer> = [
  Customer { ..script("Paid on Fridays", :no_funds), payday: :weekly },
  Customer { ..script("Paid fortnightly", :no_funds), payday: :every_second, money_days: 1 },
  script("Calls the bank", :declined, steps: [step(:call_bank, 3, :any_notice)]),
  script("Pays when warned", :declined, steps: [step(:transfer, 2, :warning)]),
  script("New card when asked", :expired, steps: [step(:good_card, 2, :card_request)]),
  script("New card, slowly", :closed, steps: [step(:good_card, 12, :any_notice)]),
  script("New card when cut off", :expired, steps: [step(:good_card, 1, :suspension)]),
  script("Hops between cards", :no_funds, steps: [
    step(:empty_card, 4, :renewal), step(:empty_card, 11, :renewal),
  ]),
  script("Closes the card", :no_funds, steps: [step(:close_card, 2, :renewal)]),
  script("Silent, no funds", :no_funds),
  script("Silent, bank block", :declined),
  script("Silent, expired card", :expired),
  script("Silent, closed card", :closed),
]

// One script's customers, by plan and then by weekday.
fn customers_for(base: Customer) -> List<Customer> {
  Plan.all.flat_map(plan => Weekday.all.map(due_on => Customer { ..copy base, plan, due_on }))
}

// Everyone, a script at a time.
pub fn customers() -> List<Customer> { scripts.flat_map(customers_for) }

// Splits a list that has an item for each of `customers`, in their order, into one for each script.
pub fn by_script<T: Copy + Owned>(everyone: [T]) -> List<List<T>> {
  each_has = Plan.all.size * Weekday.all.size
  List.filled_by(scripts.size, i => copy everyone[i * each_has..(i + 1) * each_has])
}

// Of a script's customers, the one with the most `concern` is the one that its name opens.
pub table Verdict  | label: Str                      | concern: Int {
  paid             | "Paid"                          | 0
  written_off      | "Written off"                   | 1
  card_never_tried | FlagKind.card_never_tried.title | 2
  overdue_forever  | FlagKind.overdue_forever.title  | 3
  unwarned         | FlagKind.unwarned.title         | 4
}

// The worst thing that happened. Flags are listed with the worst first.
pub fn verdict(played: Run) -> Verdict {
  spec is_unwarned = played.flags.any(flag => flag is :unwarned(_, _))
  spec status = played.story.invoice.status
  claim (result is :unwarned) == is_unwarned
  claim (result is :overdue_forever) == (status is :overdue and not is_unwarned)
  claim (result is :paid) == (status is :paid and not is_unwarned)
  claim (result is :written_off) == (status is :written_off and played.flags.is_empty())

  match played.flags.first() {
    some(:unwarned(_, _)) => :unwarned
    some(:overdue_forever) => :overdue_forever
    some(:card_never_tried(_)) => :card_never_tried
    none => if played.is_paid() { :paid } else { :written_off }
  }
}
