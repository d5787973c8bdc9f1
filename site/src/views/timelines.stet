// The scripted customers, side by side.
import icons { Icon }
import ../desk
import ../rules/run { totals }
import ../words/chart { Axis }
import ./lane { Lane }
import ./scorecard { Scorecard }
import ./track { Legend }

pub view Timelines() {
  live axis = chart.axis_for(desk.runs.map(run => run.story))

  <Scorecard totals={totals(desk.runs)}/>
  <div class="board">
    <Ruler axis={@axis}/>
    for position, run in desk.runs key position {
      <Lane position={position} run={run} axis={@axis}/>
    }
    <footer>
      <button class="small" on.click={desk.edit_customer(:newcomer)}>
        <Icon name={icons.user_plus}/>
        "Script a customer"
      </button>
      if desk.customers.is_empty() {
        <span class="muted">"There's nobody to try the rules on yet."</span>
      }
    </footer>
  </div>
  <Legend/>
}

view Ruler(axis: Axis) {
  <div class="ruler">
    <span class="ruler-title">"Days overdue"</span>
    <div class="ticks">
      for day in axis.ticks() { <span style.left="{axis.at(day)}%">"{day}"</span> }
    </div>
  </div>
}
