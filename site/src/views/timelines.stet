// The scripted customers, side by side.
import icons { Icon }
import ../bench
import ../desk
import ./lane { Lane }
import ./ruler { Ruler }
import ./scorecard { Summary }
import ./track { Legend }

pub view Timelines() {
  <Summary bench={bench.timelines}/>
  <div class="board">
    <Ruler/>
    for position, trial in bench.timelines.trials key position {
      <Lane key={trial.run.story.customer.name} position={position} trial={trial}/>
    }
    <footer>
      <button class="small" on.click={desk.edit_customer(:newcomer)}>
        <Icon name={icons.user_plus}/>
        "Script a customer"
      </button>
      if desk.customers.is_empty() {
        <span class="muted">"There's nobody to try the rules on yet."</span>
      }
    </footer>
  </div>
  <div class="key"><Legend/></div>
}
