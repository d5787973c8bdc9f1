// Who gains and who loses by the draft.
import ../rules/comparison { Comparison, Grade }

pub view GradeCounts(comparisons: [Comparison]) {
  <ul class="grade-counts" aria-label="Customers, against the rules in force">
    for grade in Grade.all {
      <li>
        <GradeShape grade={grade}/>
        <b>"{comparisons.count(it => it.grade == grade)}"</b>
        " {grade.label}"
      </li>
    }
  </ul>
}

pub view GradeShape(grade: Grade, letter: Str = "") {
  <span class="shape is-{grade.name}" aria-hidden="true">{letter}</span>
}
