// The stress test, as a square for each customer.
import fields
import extra/data_table
import ../desk
import ../rules/comparison { compare_all }
import ../rules/customer { Customer }
import ../rules/run { Run, totals }
import ../rules/stress { Verdict }
import ../rules/terms { Plan }
import ../words/story_words
import ./grades { GradeCounts }
import ./scorecard { Scorecard }

// `position` is that of the script.
data Line { position: Size, name: Text, paid: Int, flagged: Int }
Line is fields.Fields

pub view StressTest() {
  live by_script =
    stress.scripts.map(base => stress.variations(desk.clauses, base, desk.warning_days))
  live everyone = @by_script.flat_map(runs => runs)
  live sum = totals(@everyone)
  live in_force = desk.in_force.map(clauses => stress.all_runs(clauses, desk.warning_days))
  live sum_in_force = @in_force.map(runs => totals(runs))
  live comparisons = @in_force.map(before => compare_all(before, @everyone))
  live lines = List.filled_by(@by_script.size, position => line_for(position, @by_script[position]))
  live columns = [data_table.column("name", "Customer")]
    + Plan.all.map(plan => data_table.column(plan.name, plan.label, has_data: false))
    + [data_table.column("paid", "Paid"), data_table.column("flagged", "Flagged")]
  live table = data_table.table(@lines, line => line.name, @columns)

  <Scorecard totals={@sum} in_force={@sum_in_force}/>
  if @comparisons is some(comparisons) { <GradeCounts comparisons={comparisons}/> }
  <p class="muted lead">
    "Your rules against {@sum.customers} customers: {stress.scripts.size} scripts on each plan, "
    "with the renewal on each day from Monday to Sunday. A square shows the worst that happens. Pick one for its story."
  </p>
  <ul class="verdicts" aria-label="Key">
    for verdict in Verdict.all {
      <li><span class="square is-{verdict.name}"></span>{verdict.label}</li>
    }
  </ul>
  <data_table.Table table={@table} label="Stress test" class="sheet">
    view cell(line, field) {
      runs = @by_script[line.position]
      if Plan.from_name(field) is some(plan) {
        <Week runs={runs.filter(run => run.story.customer.plan == plan)}/>
      } else if field == "name" {
        <button class="plain script-name" on.click={inspect(most_telling(runs))}>
          {line.name}
        </button>
      } else {
        "{@table.cell_text(line, field)}"
      }
    }
  </data_table.Table>
}

fn line_for(position: Size, runs: [Run]) -> Line {
  Line {
    position,
    name: stress.scripts[position].name,
    paid: runs.count(run => run.is_paid()),
    flagged: runs.count(run => not run.flags.is_empty()),
  }
}

fn most_telling(runs: [Run]) -> Customer {
  worst = runs.min_by(run => -Int(stress.verdict(run))) else panic("a script has its variations")
  worst.story.customer
}

fn inspect(customer: Customer) { desk.edit_customer(:sample(customer)) }

// The squares are out of the tab order, since there are hundreds. A row's name opens its worst one.
view Week(runs: [Run]) {
  <span class="week">
    for i, run in runs key i {
      customer = run.story.customer
      verdict = stress.verdict(run)
      summary = if run.flags.is_empty() {
        story_words.outcome(run.story.invoice)
      } else {
        "{verdict.label}"
      }
      tip = "{customer.plan.label}, {customer.due_on.label}: {summary}"
      <button
        class="plain square is-{verdict.name}"
        tabindex="-1"
        aria-label={tip}
        data-tip={tip}
        on.click={inspect(customer)}
      >
        {customer.due_on.label.first_bytes(1)}
      </button>
    }
  </span>
}
