// The whole comparison, for pasting into a request for approval.
import ../rules/clause { Clause }
import ../rules/comparison { Grade, compare_all }
import ../rules/customer { Customer }
import ../rules/run { Run, run, totals }
import ../rules/stress
import ../rules/workspace { Workspace }
import ./clause_words
import ./comparison_words { Measure, as_loss }

// It's none unless there are rules in force.
pub fn report(workspace: Workspace) -> Text? {
  in_force = try workspace.in_force
  draft = workspace.clauses
  warning_days = workspace.warning_days
  parts: List<Text> = [
    "The draft, compared with the rules in force. Warnings have to come {clause_words.days(warning_days)} ahead.\n",
    listed("Clauses added", only_in(draft, in_force)),
    listed("Clauses removed", only_in(in_force, draft)),
    results(
      "Timelines",
      workspace.customers.map(customer => run(in_force, customer, warning_days)),
      workspace.customers.map(customer => run(draft, customer, warning_days)),
      customer => customer.name,
    ),
    results(
      "Stress test",
      stress.all_runs(in_force, warning_days),
      stress.all_runs(draft, warning_days),
      customer => "{customer.name}, {customer.plan.label}, {customer.due_on.label}",
    ),
  ]
  parts.join("\n")
}

fn only_in(clauses: [Clause], others: [Clause]) -> List<Text> {
  clause_words.only_in(clauses, others).map(position => clause_words.tagged(clauses, position))
}

fn listed(title: Str, lines: [Text]) -> Text {
  if lines.is_empty() { "{title}: none\n" } else { "{title}:\n{lines.join("\n")}\n" }
}

fn results(title: Str, in_force: [Run], draft: [Run], name_of: fn(Customer) -> Text) -> Text {
  (before, after) = (totals(in_force), totals(draft))
  figures = Measure.all.map(it => {
    "{it.label}: {it.figure(after)} ({it.figure(before)} in force, {it.difference(before, after)})"
  })

  comparisons = compare_all(in_force, draft)
  counts = Grade.all.map(grade => "{comparisons.count(it => it.grade == grade)} {grade.label}")
  var hurt = List<Text>()
  for i, comparison in comparisons {
    if not comparison.has_loss() { continue }
    losses = comparison.losses.map(harm => "{as_loss(harm)}.").join(" ")
    hurt.push("{name_of(draft[i].story.customer)} ({comparison.grade.label}): {losses}")
  }

  listed("{title}, {draft.size.with_noun("customer", "customers")}", figures)
    + "Grades: {counts.join(", ")}\n"
    + listed("Worse or Mixed", hurt)
}
