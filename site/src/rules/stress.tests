import ./examples { Preset }

fn verdicts(preset: Preset, base: Customer) -> List<Verdict> {
  variations(preset.clauses(), base, 3).map(verdict)
}

test "the patient and strict examples raise no flag for anyone" {
  preset = each(Preset.patient, Preset.strict)
  for base in scripts {
    expect verdicts(preset, base).all(found => found is :paid | :written_off)
  }
}

test "the first draft misses a Friday's wages if the renewal was on a Monday or a Friday" {
  // Its retries come 3, 6 and 9 days on, and one has to land on a Friday or a Saturday.
  expect verdicts(:first_draft, scripts[0])[..7]
    == [:written_off, :paid, :paid, :paid, :written_off, :paid, :paid]
}
