import ./examples { Preset }
import ./run { run_all }

fn verdicts(preset: Preset) -> List<Verdict> {
  run_all(preset.clauses(), customers(), 3).map(verdict)
}

test "the patient and strict examples raise no flag for anyone" {
  expect verdicts(each(Preset.patient, Preset.strict)).all(found => found is :paid | :written_off)
}

test "the first draft misses a Friday's wages if the renewal was on a Monday or a Friday" {
  // Its retries come 3, 6 and 9 days on, and one has to land on a Friday or a Saturday.
  expect verdicts(:first_draft)[..7]
    == [:written_off, :paid, :paid, :paid, :written_off, :paid, :paid]
}

test "splitting by script gives each script its own customers, and leaves nobody out" {
  expect by_script(customers()) == scripts.map(customers_for)
}
