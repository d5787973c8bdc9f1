// What holds whatever the clauses say, and the standard that the flags go by.
import icons { Icon }
import ../desk
import ../rules/flags { max_warning_days }
import ../words/clause_words

pub view GroundRules() {
  <section class="ground-rules" aria-label="Ground rules">
    <label>
      "Flag a cut-off unless warned"
      <select value={desk.warning_days} on.change={desk.set_warning_days(value)}>
        for days in 1..=max_warning_days {
          <option value="{days}">"{clause_words.days(days)} ahead"</option>
        }
      </select>
    </label>
    <h3>"Whatever your rules say"</h3>
    <ul>
      <li><Icon name={icons.shield_check}/>"A payment cancels everything that's pending."</li>
      <li><Icon name={icons.shield_check}/>"A card reported as closed is never retried."</li>
      <li><Icon name={icons.shield_check}/>"Changing cards never resets the days overdue."</li>
    </ul>
  </section>
}
