import ../rules/examples { Preset }

fn lines(workspace: Workspace) -> List<Text> {
  text = report(workspace) else panic("it has rules in force")
  text.lines().map(line => "{line}")
}

expect report(Workspace.example()) is none

test "everyone who's Worse or Mixed is named, with all their losses" {
  against_strict = lines(Workspace { ..Workspace.example(), in_force: Preset.strict.clauses() })
  expect against_strict.count(line => line.contains("(Worse)")) == 3 + 137
  expect against_strict.has(
    "Theo (Worse): Stops paying. Now left with a new card that's never tried."
  )

  against_nothing = lines(Workspace { ..Workspace.example(), in_force: some([]) })
  expect against_nothing.count(line => line.contains("(Mixed)")) == 1 + 56
  expect against_nothing.has("Nell (Mixed): Now suspended without warning.")
  expect against_nothing.has("Clauses removed: none")
}

test "both policies are judged by the length of warning that's asked for" {
  example = Workspace.example()
  found = lines(Workspace { ..example, in_force: example.clauses, warning_days: 5 })
  expect found[0].ends_with("5 days ahead.")
  expect found.has("Suspended without warning: 3 (3 in force, no change)")
  expect found.has("Suspended without warning: 126 (126 in force, no change)")
}
