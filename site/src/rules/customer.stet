// A scripted customer: how their renewal fails, when they have money, and what they do about it.
import json { Json }
import ./clause { max_days }
import ./invoice { Event, first_card }
import ./terms { Plan, Reason, Weekday }

pub type Name = Text where not it.is_blank(), "Give the customer a name."

// Nobody acts on the day that they hear of something.
pub type Delay = Int where 1 <= it <= max_days, "Enter a number of days from 1 to 60."

// Wages land on a Friday, and `every_days` later on another.
pub table Payday | label: Str           | every_days: Int? {
  unpaid         | "No payday"          | none
  weekly         | "Every Friday"       | 7
  every_second   | "Every other Friday" | 14
}

pub type MoneyDays = Int where 1 <= it <= 7, "Enter a number of days from 1 to 7."

// What a step counts its days from. Only the first such event counts.
pub table Cue  | label: Str {
  renewal      | "the renewal fails"
  any_notice   | "the first notice"
  card_request | "being asked for a card"
  warning      | "a warning"
  suspension   | "being suspended"
}

pub table Move | label: Str {
  good_card    | "Adds a working card"
  empty_card   | "Adds a card with no funds"
  same_card    | "Enters the same card again"
  first_card   | "Goes back to the first card"
  transfer     | "Pays by bank transfer"
  call_bank    | "Sorts it out with the bank"
  close_card   | "Closes the card"
}

pub data Step { move: Move, days: Delay, after: Cue }

pub data Customer {
  name: Name,
  plan: Plan,
  reason: Reason,
  due_on: Weekday = :monday,
  payday: Payday = :unpaid,
  // How many days their wages last, counting the Friday.
  money_days: MoneyDays = 2,
  steps: List<Step> = [],
}

pub Payday is Json
pub Cue is Json
pub Move is Json
pub Step is Json
pub Customer is Json

pub table is_cue(cue: Cue, event: Event) -> Bool {
  :renewal      | :declined(_, _)                         => true
  :any_notice   | :reminded or :asked_for_card or :warned => true
  :card_request | :asked_for_card                         => true
  :warning      | :warned                                 => true
  :suspension   | :suspended                              => true
  _             | _                                       => false
}

// The first payday is the first Friday after the renewal, since that failed for want of one.
pub fn Customer.has_wages(self, day: Int) -> Bool {
  every_days = @payday.every_days else return false
  first_payday = 1 + @due_on.plus(1).days_until(:friday)
  day >= first_payday and (day - first_payday) % every_days < @money_days
}

// What's really wrong with each of a customer's cards. The vendor only finds out by trying one.
// Each card is here once, under its original number, however often it's entered.
pub type Wallet { faults: Map<Int, Reason?> }
  claim @faults.has(first_card)

pub spec fn Wallet.has(self, card: Int) -> Bool { @faults.has(card) }

pub spec fn Wallet.fault(self, card: Int) -> Reason?? { @faults.get(card) }

pub spec fn Wallet.is_closed(self, card: Int) -> Bool { @faults.get(card) is some(some(:closed)) }

pub spec fn Wallet.closed_count(self) -> Int { @faults.values().count(fault => fault == :closed) }

pub fn Wallet.new(reason: Reason) -> Wallet {
  var faults = Map<Int, Reason?>()
  faults[first_card] = reason
  Wallet { faults }
}

pub fn Wallet.add(edit self, card: Int, fault: Reason?) {
  // No number is given to two cards.
  proved require not @has(card)
  claim @faults.get(card) == some(fault)
  claim every other, before in old @faults { @faults.get(other) == some(before) }

  @faults[card] = fault
}

// Why the bank would turn this card down, if it would.
pub fn Wallet.refusal(self, card: Int, has_wages: Bool) -> Reason? {
  proved require @has(card)
  claim (result == :closed) == @is_closed(card)

  fault = @faults.get(card) else panic("the card on file is one of the customer's")
  if fault == :no_funds and has_wages { none } else { fault }
}

// Returns false if there's nothing that a bank could mend, as with an expired card.
pub fn Wallet.mend(edit self, card: Int) -> Bool {
  proved require @has(card)

  if @refusal(card, false) is not some(:no_funds | :declined) { return false }
  @faults[card] = none
  true
}

// Returns false if it's closed already.
pub fn Wallet.close(edit self, card: Int) -> Bool {
  proved require @has(card)

  if @refusal(card, false) == :closed { return false }
  @faults[card] = :closed
  true
}

pub proof fn closed_cards_are_counted(wallet: Wallet, cards: [Int]) {
  require cards.all_distinct(card => card), every card in cards { wallet.is_closed(card) }

  claim cards.size <= wallet.closed_count()

  closed = wallet.faults.entry_list().filter(it => it.value == :closed).map(it => it.key)
  pigeonhole(cards, card => card, closed)
}
