// Clauses and customers for the tests of the rules and their words.
import ./clause { Action, Clause, Days }
import ./customer { Customer, Delay, Move, Step }
import ./terms { Reason }

pub fn on_day(days: Days, action: Action) -> Clause { Clause { action, trigger: :calendar, days } }

pub fn move_on_day(days: Delay, move: Move) -> Step { Step { move, days, after: :renewal } }

// A customer on Team, whose renewal fails for this reason on a Monday.
pub fn scripted(reason: Reason, steps: [Step]) -> Customer {
  Customer { name: "Nell", plan: :team, reason, steps }
}

pub fn silent(reason: Reason) -> Customer { scripted(reason, []) }
