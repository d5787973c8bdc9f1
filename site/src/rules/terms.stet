// The words that clauses and customers have in common.
import json { Json }

pub table Plan | label: Str   | dollars: Int {
  starter      | "Starter"    | 19
  team         | "Team"       | 99
  enterprise   | "Enterprise" | 1200
}

// Why a bank turned a charge down.
pub table Reason | label: Str     | phrase: Str {
  no_funds       | "No funds"     | "no funds"
  declined       | "Bank block"   | "a bank block"
  expired        | "Card expired" | "an expired card"
  closed         | "Card closed"  | "a closed card"
}

pub table Weekday | label: Str {
  monday          | "Monday"
  tuesday         | "Tuesday"
  wednesday       | "Wednesday"
  thursday        | "Thursday"
  friday          | "Friday"
  saturday        | "Saturday"
  sunday          | "Sunday"
}

pub Plan is Json
pub Reason is Json
pub Weekday is Json

pub fn Weekday.plus(self, days: Int) -> Weekday { Weekday.all[(Int(self) + days).floor_mod(7)] }

// This is 0 if the two are the same.
pub fn Weekday.days_until(self, other: Weekday) -> Int {
  claim 0 <= result < 7 and @plus(result) == other

  (Int(other) - Int(self)).floor_mod(7)
}

expect Weekday.saturday.plus(3) == :tuesday
expect Weekday.saturday.days_until(:friday) == 6
