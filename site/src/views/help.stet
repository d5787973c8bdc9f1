import widgets/dialog
import ../rules/flags { FlagKind }

pub view Help(on.close) {
  <dialog.Dialog class="help" aria-label="How it works" on.close={on.close()}>
    <div class="stack">
      <h2 tabindex="-1" autofocus>"How it works"</h2>
      <p>
        "A renewal fails on day 0, and that's attempt 1. Every clause that's switched on and fits "
        "the invoice is followed, so their order doesn't matter."
      </p>
      <h3>"Clauses"</h3>
      <ul>
        <li>
          "One that follows a failed attempt or a card change is tested at that moment. Its action "
          "then stays scheduled until its day, unless the invoice is settled first."
        </li>
        <li>
          "A warning, suspension or write-off for a set day goes by the reason that the renewal "
          "failed, even if it's held to a weekday. No later failure changes that, on any card. "
          "Every other clause goes by the latest failure."
        </li>
        <li>
          "Any clause for a set day goes by the attempts made by that day, so a further attempt can "
          "bring someone under it or take them out."
        </li>
        <li>
          "A retry that's blocked by a closed card isn't an attempt, so nothing follows from it."
        </li>
        <li>"Retries go on during a suspension. Only a payment or a write-off ends an invoice."</li>
      </ul>
      <h3>"Each day"</h3>
      <p>
        "The customer acts first. Then come the retry, the notices, a suspension and a write-off, "
        "each at most once. Wages only help a card that has no funds."
      </p>
      <h3>"The same card again"</h3>
      <p>
        "A customer who enters the same card again has it saved under the next card number, and "
        "that's a card change like any other. The bank gives the same answer for all of a card's "
        "numbers. Once one of them is reported as closed, none of them is retried."
      </p>
      <h3>"Flags"</h3>
      <ul>
        <li>
          <strong>"{FlagKind.unwarned.title}:"</strong>
          " service was suspended or canceled, and no warning came far enough ahead. A reminder "
          "doesn't count."
        </li>
        <li>
          <strong>"{FlagKind.overdue_forever.title}:"</strong>
          " a year on, the invoice is neither paid nor written off."
        </li>
        <li>
          <strong>"{FlagKind.card_never_tried.title}:"</strong>
          " the invoice went unpaid, and a card that the customer added or entered again wasn't "
          "tried afterwards, under any of its numbers. One that had been reported as closed doesn't "
          "count."
        </li>
      </ul>
      <h3>"Comparing"</h3>
      <p>
        "Mark your rules as in force, and then edit the draft. Both are played on today's customers. "
        "It's a loss if the draft stops someone paying, brings them a new kind of flag, or suspends "
        "them before they pay when the rules in force let them pay without that. A gain is the reverse."
      </p>
      <ul>
        <li><strong>"Better:"</strong>" only gains."</li>
        <li><strong>"Worse:"</strong>" only losses."</li>
        <li><strong>"Mixed:"</strong>" some of each."</li>
        <li><strong>"Changed:"</strong>" neither, but something in their story differs."</li>
        <li><strong>"Same:"</strong>" the same things happen on the same days."</li>
      </ul>
      <h3>"Totals"</h3>
      <p>
        "Attempts include the renewal, but no blocked retry or transfer. A customer's days of unpaid "
        "service run to their payment, suspension or write-off, whichever is first, or else to 365."
      </p>
      <button class="primary end" on.click={on.close()}>"Close"</button>
    </div>
  </dialog.Dialog>
}
