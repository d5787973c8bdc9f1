// The stress test, as a square for each customer.
import fields
import extra/data_table
import ../bench { bench }
import ../desk
import ../rules/comparison { Grade }
import ../rules/customer { Customer }
import ../rules/stress { Verdict }
import ../rules/terms { Plan }
import ../rules/trial { Trial }
import ../words/comparison_words
import ../words/story_words
import ./grades { GradeShape }
import ./scorecard { Summary }

// A square with a grade shows that, in place of its verdict.
data Square { customer: Customer, verdict: Verdict, grade: Grade?, summary: Text }

// A row of the table. It keeps its position in `stress.scripts`, however the rows are sorted.
data Line { script: Size, name: Text, paid: Int, flagged: Int }
Line is fields.Fields

var prefers_grades = false

pub view StressTest() {
  live crowd = bench(stress.customers())
  live is_comparing = desk.in_force is not none
  live shows_grades = @prefers_grades and @is_comparing
  live by_script = stress.by_script(@crowd.trials)
  live squares = @by_script.map(trials => trials.map(trial => square_for(trial, @shows_grades)))
  live lines = List.filled_by(@by_script.size, script => line_for(script, @by_script[script]))
  live columns = [data_table.column("name", "Customer")]
    + Plan.all.map(plan => data_table.column(plan.name, plan.label, has_data: false))
    + [data_table.column("paid", "Paid"), data_table.column("flagged", "Flagged")]
  live table = data_table.table(@lines, line => line.name, @columns)

  <Summary bench={@crowd}/>
  <p class="muted lead">
    "Your rules against {@crowd.runs.size} customers: {stress.scripts.size} scripts on each plan, "
    "with the renewal on each day from Monday to Sunday. A square shows "
    if @shows_grades { "the customer's grade. " } else { "the worst that happens. " }
    if @is_comparing { "Pick one for both stories." } else { "Pick one for its story." }
  </p>
  <div class="row">
    if @is_comparing {
      <div class="segmented" role="group" aria-label="Squares show">
        <button class="small" aria-pressed={not @prefers_grades} on.click={@prefers_grades = false}>
          "Verdicts"
        </button>
        <button class="small" aria-pressed={@prefers_grades} on.click={@prefers_grades = true}>
          "Grades"
        </button>
      </div>
    }
    <ul class="verdicts" aria-label="Key">
      if @shows_grades {
        for grade in Grade.all { <li><GradeShape grade={grade}/>{grade.label}</li> }
      } else {
        for verdict in Verdict.all {
          <li><span class="square is-{verdict.name}"></span>{verdict.label}</li>
        }
      }
    </ul>
  </div>
  <data_table.Table table={@table} label="Stress test" class="sheet">
    view cell(line, field) {
      own = @squares[line.script]
      if Plan.from_name(field) is some(plan) {
        <Week squares={own.filter(square => square.customer.plan == plan)}/>
      } else if field == "name" {
        <button class="plain script-name" on.click={inspect(most_telling(own))}>{line.name}</button>
      } else {
        "{@table.cell_text(line, field)}"
      }
    }
  </data_table.Table>
}

fn line_for(script: Size, trials: [Trial]) -> Line {
  Line {
    script,
    name: stress.scripts[script].name,
    paid: trials.count(trial => trial.run.is_paid()),
    flagged: trials.count(trial => not trial.run.flags.is_empty()),
  }
}

fn square_for(trial: Trial, shows_grades: Bool) -> Square {
  run = trial.run
  comparison = if shows_grades { trial.comparison() } else { none }
  verdict = stress.verdict(run)
  summary = if comparison is some(found) {
    comparison_words.summary(found)
  } else if run.flags.is_empty() {
    story_words.outcome(run.story.invoice)
  } else {
    "{verdict.label}"
  }

  Square { customer: run.story.customer, verdict, grade: comparison?.grade, summary }
}

// The first of those whose squares show the most concern.
fn most_telling(squares: [Square]) -> Customer {
  worst = squares.max_by(square => square.grade?.concern else square.verdict.concern)
    else panic("every script has customers")
  worst.customer
}

fn inspect(customer: Customer) { desk.edit_customer(:sample(customer)) }

// The squares are out of the tab order, since there are hundreds. A row's name opens its worst one.
view Week(squares: [Square]) {
  <span class="week">
    for i, square in squares key i {
      customer = square.customer
      letter = customer.due_on.label.first_bytes(1)
      tip = "{customer.plan.label}, {customer.due_on.label}: {square.summary}"
      <button
        class="plain square is-{if square.grade is none { square.verdict.name } else { "graded" }}"
        tabindex="-1"
        aria-label={tip}
        data-tip={tip}
        on.click={inspect(customer)}
      >
        if square.grade is some(grade) {
          <GradeShape grade={grade} letter={letter}/>
        } else {
          {letter}
        }
      </button>
    }
  </span>
}
