// The whole comparison, for pasting into a request for approval.
import ../rules/comparison { Grade }
import ../rules/customer { Customer }
import ../rules/run { totals }
import ../rules/stress
import ../rules/trial { Trial, play_both }
import ../rules/workspace { Workspace }
import ./clause_words { only_in, tagged }
import ./comparison_words { Measure, as_loss }

// It's none unless there are rules in force.
pub fn report(workspace: Workspace) -> Text? {
  in_force = try workspace.in_force
  draft = workspace.clauses
  warning_days = workspace.warning_days
  parts: List<Text> = [
    "The draft, compared with the rules in force. Warnings have to come {clause_words.days(warning_days)} ahead.\n",
    listed("Clauses added", only_in(draft, in_force).map(at => tagged(draft, at))),
    listed("Clauses removed", only_in(in_force, draft).map(at => tagged(in_force, at))),
    results(
      "Timelines",
      play_both(in_force, draft, workspace.customers, warning_days),
      customer => customer.name,
    ),
    results(
      "Stress test",
      play_both(in_force, draft, stress.customers(), warning_days),
      customer => "{customer.name}, {customer.plan.label}, {customer.due_on.label}",
    ),
  ]
  parts.join("\n")
}

fn listed(title: Str, lines: [Text]) -> Text {
  if lines.is_empty() { "{title}: none\n" } else { "{title}:\n{lines.join("\n")}\n" }
}

fn results(title: Str, trials: [Trial], name_of: fn(Customer) -> Text) -> Text {
  baselines = trials.filter_map(trial => trial.baseline)
  (before, after) = (totals(baselines.map(it => it.run)), totals(trials.map(it => it.run)))
  figures = Measure.all.map(it => {
    "{it.label}: {it.figure(after)} ({it.figure(before)} in force, {it.difference(before, after)})"
  })

  counts =
    Grade.all.map(grade => "{baselines.count(it => it.comparison.grade == grade)} {grade.label}")
  var hurt = List<Text>()
  for baseline in baselines {
    comparison = baseline.comparison
    if not comparison.has_loss() { continue }
    losses = comparison.losses.map(harm => "{as_loss(harm)}.").join(" ")
    hurt.push("{name_of(baseline.run.story.customer)} ({comparison.grade.label}): {losses}")
  }

  listed("{title}, {trials.size.with_noun("customer", "customers")}", figures)
    + "Grades: {counts.join(", ")}\n"
    + listed("Worse or Mixed", hurt)
}
