// The scripted customers, side by side.
import ../desk
import ../rules/run { totals }
import ../words/chart { Axis }
import ./lane { Lane }
import ./scorecard { Scorecard }
import ./track { Legend }

pub view Timelines() {
  live axis = chart.axis_for(desk.runs.map(run => run.story))

  <Scorecard totals={totals(desk.runs)}/>
  <div class="board">
    <Ruler axis={@axis}/>
    for position, run in desk.runs key position { <Lane run={run} axis={@axis}/> }
  </div>
  <Legend/>
}

view Ruler(axis: Axis) {
  <div class="ruler">
    <span class="ruler-title">"Days overdue"</span>
    <div class="ticks">
      for day in axis.ticks() { <span style.left="{axis.at(day)}%">"{day}"</span> }
    </div>
  </div>
}
