import ../rules/clause { Clause }
import ../rules/rule_helpers { on_day, silent }
import ../rules/run { run }

fn details(clauses: [Clause]) -> List<Text> {
  played = run(clauses, silent(:declined), 3)
  played.flags.map(flag => flag_detail(flag, played.story.invoice))
}

expect script(Customer { ..silent(:declined), payday: :every_second, money_days: 1 })
  == "Gets paid every other Friday, and it lasts 1 day."

test "a suspended customer isn't said to be getting service for free" {
  expect details([on_day(9, :warn), on_day(9, :suspend)]) == [
    "Service stops on day 9, the same day as the warning.",
    "Your rules do nothing after day 9, and the invoice stays open.",
  ]
}
