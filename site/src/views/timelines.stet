// The scripted customers, side by side.
import icons { Icon }
import ../desk
import ../rules/run { totals }
import ./grades { GradeCounts }
import ./lane { Lane }
import ./ruler { Ruler }
import ./scorecard { Scorecard }
import ./track { Legend }

pub view Timelines() {
  <Scorecard totals={totals(desk.runs)} in_force={desk.runs_in_force.map(runs => totals(runs))}/>
  if desk.comparisons is some(comparisons) { <GradeCounts comparisons={comparisons}/> }
  <div class="board">
    <Ruler/>
    for position, run in desk.runs key position {
      <Lane
        key={run.story.customer.name}
        position={position}
        run={run}
        in_force={desk.runs_in_force?.get(position)}
      />
    }
    <footer>
      <button class="small" on.click={desk.edit_customer(:newcomer)}>
        <Icon name={icons.user_plus}/>
        "Script a customer"
      </button>
      if desk.customers.is_empty() {
        <span class="muted">"There's nobody to try the rules on yet."</span>
      }
    </footer>
  </div>
  <div class="key"><Legend/></div>
}
