import ./clause { Days }
import ./examples { Preset }
import ./rule_helpers { move_on_day, on_day, scripted, silent }
import ./stress
import ./trial { play_both }

fn with_days(preset: Preset, position: Size, days: Days) -> List<Clause> {
  var clauses = preset.clauses()
  clauses[position].days = days
  clauses
}

// The stress test's counts of Better, Worse, Mixed, Changed and Same.
fn counts(in_force: [Clause], draft: [Clause], warning_days: WarningDays = 3) -> List<Int> {
  trials = play_both(in_force, draft, stress.customers(), warning_days)
  Grade.all.map(grade => trials.count(trial => trial.comparison()?.grade == grade))
}

test "the stress test's grades are the owner's" {
  (first_draft, strict) = (Preset.first_draft.clauses(), Preset.strict.clauses())
  expect counts(first_draft, first_draft) == [0, 0, 0, 0, 273]
  expect counts(first_draft, strict) == [137, 9, 0, 127, 0]
  expect counts(strict, first_draft) == [9, 137, 0, 127, 0]
  expect counts(first_draft, with_days(:first_draft, 0, 4)) == [16, 90, 14, 153, 0]
  expect counts(first_draft, with_days(:first_draft, 4, 12)) == [0, 84, 0, 42, 147]
  expect counts(first_draft, with_days(:first_draft, 4, 12), warning_days: 5) == [0, 0, 0, 126, 147]
  expect counts(strict, with_days(:strict, 4, 3), warning_days: 1) == [0, 21, 0, 192, 60]
  expect counts([], first_draft) == [154, 7, 56, 56, 0]
}

const payer = scripted(:closed, [move_on_day(9, :transfer)])

fn compared(in_force: [Clause], draft: [Clause], customer: Customer) -> Comparison {
  compare(run(in_force, customer, 3), run(draft, customer, 3))
}

test "a suspension is only a loss of its own for someone who pays under both" {
  warning = on_day(1, :warn)
  suspending = [warning, on_day(5, :suspend)]
  expect compared([warning], suspending, payer).losses == [:suspended_first]
  expect compared([warning], suspending, silent(:closed)).grade is :changed
  expect compared([warning, on_day(8, :write_off)], suspending, payer).grade is :better
  expect compared([warning], suspending + [on_day(8, :write_off)], payer).losses == [:unpaid]
}

test "a flag that only moves to another day is no loss" {
  expect compared([on_day(20, :write_off)], [on_day(2, :write_off)], silent(:closed)).grade
    is :changed
}

test "a blocked retry counts as a change, but what's canceled and which clause acted don't" {
  expect compared([on_day(3, :retry)], [on_day(4, :retry)], silent(:closed)).grade is :changed
  expect compared([on_day(9, :suspend)], [on_day(30, :write_off)], payer).grade is :same
  after_failure = Clause { action: :remind, trigger: :failure, days: 2 }
  expect compared([on_day(2, :remind)], [on_day(40, :warn), after_failure], payer).grade is :same
}
