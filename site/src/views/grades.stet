// Who gains and who loses by the draft.
import ../rules/comparison { Comparison, Grade }
import ../words/comparison_words { as_gain, as_loss }

pub view GradeCounts(comparisons: [Comparison]) {
  <ul class="grade-counts" aria-label="Customers, against the rules in force">
    for grade in Grade.all {
      <li>
        <GradeShape grade={grade}/>
        <b>"{comparisons.count(it => it.grade == grade)}"</b>
        " {grade.label}"
      </li>
    }
  </ul>
}

pub view GradeNote(comparison: Comparison) {
  <div class="grade-note">
    <strong class="grade"><GradeShape grade={comparison.grade}/>{comparison.grade.label}</strong>
    for harm in comparison.losses { <span class="loss"><b>"Loss:"</b>" {as_loss(harm)}"</span> }
    for harm in comparison.gains { <span class="gain"><b>"Gain:"</b>" {as_gain(harm)}"</span> }
  </div>
}

pub view GradeShape(grade: Grade, letter: Str = "") {
  <span class="shape is-{grade.name}" aria-hidden="true">{letter}</span>
}
