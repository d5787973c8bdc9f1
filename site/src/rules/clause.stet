// A clause is one line of a billing manager's policy: when to act, for whom, and what to do.
import json { Json }
import ./terms { Plan, Reason, Weekday }

pub const max_days = 60
pub const max_attempts = 20

pub type Days = Int where 0 <= it <= max_days, "Enter a number of days from 0 to 60."

pub table Kind | label: Str | noun: Str | letter: Str {
  retry        | "Retries"  | "retry"   | "R"
  notice       | "Notices"  | "notice"  | "N"
  cut_off      | "Cut-offs" | "cut-off" | "C"
}

// Actions that fall on one day happen in this order, so a retry that works comes in time to cancel
// the rest.
pub table Action | kind: Kind | label: Str             | noun: Str {
  retry          | :retry     | "Retry the card"       | "retry"
  remind         | :notice    | "Send a reminder"      | "reminder"
  ask_for_card   | :notice    | "Ask for a new card"   | "request for a new card"
  warn           | :notice    | "Warn of suspension"   | "warning"
  suspend        | :cut_off   | "Suspend service"      | "suspension"
  write_off      | :cut_off   | "Cancel and write off" | "write-off"
}

// What a clause counts its days from.
pub table Trigger | label: Str {
  failure         | "After a failed attempt"
  new_card        | "After a card change"
  calendar        | "On a set day overdue"
}

// Both ends are included, and a span with no `to` has no upper limit.
pub data Span { from: Days, to: Days? = none } where from <= (to else from)

pub data Clause {
  action: Action,
  trigger: Trigger,
  days: Days,
  // The action is held until this day of the week.
  weekday: Weekday? = none,
  reasons: List<Reason> = [:no_funds, :declined, :expired, :closed],
  plans: List<Plan> = [:starter, :team, :enterprise],
  attempts: Span = Span { from: 1 },
  // A calendar clause names its own day, and takes no notice of this.
  overdue: Span = Span { from: 0 },
  is_on: Bool = true,
}

pub Action is Json
pub Trigger is Json
pub Span is Json
pub Clause is Json

// What the vendor knows of an invoice. `attempts` counts the renewal itself.
pub data Facts {
  plan: Plan,
  renewal_reason: Reason,
  latest_reason: Reason,
  attempts: Int,
  days_overdue: Int,
  due_on: Weekday,
}

pub fn Span.has(self, n: Int) -> Bool { @from <= n <= (@to else n) }

spec fn is_within(n: Int, span: Span) -> Bool {
  n >= span.from and if span.to is some(to) { n <= to }
}

// Whether its reasons are those for which the renewal failed, and not the latest attempt. That
// keeps a later failure from moving a customer's deadline, or the warning of it.
pub fn Clause.goes_by_renewal(self) -> Bool {
  @trigger is :calendar and @action is :warn | :suspend | :write_off
}

pub fn Clause.applies(self, facts: Facts) -> Bool {
  // The claims about bookings lean on this, so it's stated here without the code's helpers.
  spec reason = match (@trigger, @action) {
    (:calendar, :warn | :suspend | :write_off) => facts.renewal_reason
    else => facts.latest_reason
  }

  spec is_within_attempts = is_within(facts.attempts, @attempts)
  spec is_within_days = @trigger is :calendar or is_within(facts.days_overdue, @overdue)
  claim result
    == (@is_on
      and @plans.has(facts.plan)
      and @reasons.has(reason)
      and is_within_attempts
      and is_within_days)

  @is_on
    and @plans.has(facts.plan)
    and @reasons.has(if @goes_by_renewal() { facts.renewal_reason } else { facts.latest_reason })
    and @attempts.has(facts.attempts)
    and (@trigger is :calendar or @overdue.has(facts.days_overdue))
}

// A card is tried at most once a day, so a retry that counts from a failure waits at least one.
pub fn Clause.delay(self) -> Days {
  if @action is :retry and @trigger is not :new_card { max(@days, 1) } else { @days }
}

// The day overdue on which the action falls, if the clause is set off now.
pub fn Clause.due_day(self, facts: Facts) -> Int {
  spec start = if @trigger is :calendar { 0 } else { facts.days_overdue }
  spec wait = if @days == 0 and @action is :retry and @trigger is not :new_card { 1 } else { @days }
  claim if @weekday is some(weekday) {
    start + wait <= result < start + wait + 7
      and (Int(facts.due_on) + result).floor_mod(7) == Int(weekday)
  } else {
    result == start + wait
  }

  earliest = if @trigger is :calendar { @delay() } else { facts.days_overdue + @delay() }
  weekday = @weekday else return earliest
  earliest + facts.due_on.plus(earliest).days_until(weekday)
}
