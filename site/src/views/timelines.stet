// The scripted customers, side by side.
import ../desk
import ../rules/run { totals }
import ./lane { Lane }
import ./scorecard { Scorecard }

pub view Timelines() {
  <Scorecard totals={totals(desk.runs)}/>
  <div class="board">
    for position, run in desk.runs key position { <Lane run={run}/> }
  </div>
}
