// The stress test, as a square for each customer.
import fields
import extra/data_table
import ../desk
import ../rules/comparison { Comparison, Grade, compare_all }
import ../rules/customer { Customer }
import ../rules/run { Run, totals }
import ../rules/stress { Verdict }
import ../rules/terms { Plan }
import ../words/comparison_words
import ../words/story_words
import ./grades { GradeCounts, GradeShape }
import ./scorecard { Scorecard }

// A square with a grade shows that, in place of its verdict.
data Square { customer: Customer, verdict: Verdict, grade: Grade?, summary: Text }

data Line { name: Text, paid: Int, flagged: Int }
Line is fields.Fields

var prefers_grades = false

pub view StressTest() {
  live by_script =
    stress.scripts.map(base => stress.variations(desk.clauses, base, desk.warning_days))
  live everyone = @by_script.flat_map(runs => runs)
  live sum = totals(@everyone)
  live in_force = desk.in_force.map(clauses => stress.all_runs(clauses, desk.warning_days))
  live sum_in_force = @in_force.map(runs => totals(runs))
  live comparisons = @in_force.map(before => compare_all(before, @everyone))
  live shown_grades = if @prefers_grades { @comparisons } else { none }
  live squares =
    List.filled_by(@everyone.size, i => square_for(@everyone[i], @shown_grades?.get(i)))
  live lines = List.filled_by(@by_script.size, position => line_for(position, @by_script[position]))
  live columns = [data_table.column("name", "Customer")]
    + Plan.all.map(plan => data_table.column(plan.name, plan.label, has_data: false))
    + [data_table.column("paid", "Paid"), data_table.column("flagged", "Flagged")]
  live table = data_table.table(@lines, line => line.name, @columns)

  <Scorecard totals={@sum} in_force={@sum_in_force}/>
  if @comparisons is some(comparisons) { <GradeCounts comparisons={comparisons}/> }
  <p class="muted lead">
    "Your rules against {@sum.customers} customers: {stress.scripts.size} scripts on each plan, "
    "with the renewal on each day from Monday to Sunday. A square shows "
    if @shown_grades is none { "the worst that happens. " } else { "the customer's grade. " }
    if @comparisons is none { "Pick one for its story." } else { "Pick one for both stories." }
  </p>
  <div class="row">
    if @comparisons is not none {
      <div class="segmented" role="group" aria-label="Squares show">
        <button class="small" aria-pressed={not @prefers_grades} on.click={@prefers_grades = false}>
          "Verdicts"
        </button>
        <button class="small" aria-pressed={@prefers_grades} on.click={@prefers_grades = true}>
          "Grades"
        </button>
      </div>
    }
    <ul class="verdicts" aria-label="Key">
      if @shown_grades is none {
        for verdict in Verdict.all {
          <li><span class="square is-{verdict.name}"></span>{verdict.label}</li>
        }
      } else {
        for grade in Grade.all { <li><GradeShape grade={grade}/>{grade.label}</li> }
      }
    </ul>
  </div>
  <data_table.Table table={@table} label="Stress test" class="sheet">
    view cell(line, field) {
      own = @squares.filter(square => square.customer.name == line.name)
      if Plan.from_name(field) is some(plan) {
        <Week squares={own.filter(square => square.customer.plan == plan)}/>
      } else if field == "name" {
        <button class="plain script-name" on.click={inspect(most_telling(own))}>{line.name}</button>
      } else {
        "{@table.cell_text(line, field)}"
      }
    }
  </data_table.Table>
}

fn line_for(position: Size, runs: [Run]) -> Line {
  Line {
    name: stress.scripts[position].name,
    paid: runs.count(run => run.is_paid()),
    flagged: runs.count(run => not run.flags.is_empty()),
  }
}

fn square_for(run: Run, comparison: Comparison?) -> Square {
  verdict = stress.verdict(run)
  summary = if comparison is some(found) {
    comparison_words.summary(found)
  } else if run.flags.is_empty() {
    story_words.outcome(run.story.invoice)
  } else {
    "{verdict.label}"
  }

  Square { customer: run.story.customer, verdict, grade: comparison?.grade, summary }
}

table concern(grade: Grade) -> Int {
  :worse   => 4
  :mixed   => 3
  :better  => 2
  :changed => 1
  :same    => 0
}

fn most_telling(squares: [Square]) -> Customer {
  worst = squares.min_by(square => -(square.grade.map(concern) else Int(square.verdict)))
    else panic("a script has its variations")
  worst.customer
}

fn inspect(customer: Customer) { desk.edit_customer(:sample(customer)) }

// The squares are out of the tab order, since there are hundreds. A row's name opens its worst one.
view Week(squares: [Square]) {
  <span class="week">
    for i, square in squares key i {
      customer = square.customer
      letter = customer.due_on.label.first_bytes(1)
      tip = "{customer.plan.label}, {customer.due_on.label}: {square.summary}"
      <button
        class="plain square is-{if square.grade is none { square.verdict.name } else { "graded" }}"
        tabindex="-1"
        aria-label={tip}
        data-tip={tip}
        on.click={inspect(customer)}
      >
        if square.grade is some(grade) {
          <GradeShape grade={grade} letter={letter}/>
        } else {
          {letter}
        }
      </button>
    }
  </span>
}
