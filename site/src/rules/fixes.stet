// Suggests clauses that would clear a flag. The guesses are rough, so each is played through before
// it's offered.
import ./clause { Clause, Days, max_days }
import ./customer { Customer }
import ./flags { Flag, WarningDays, is_cut_off, is_same_kind, severity }
import ./run { Run, run }
import ./story { Story, play }

const earliest_write_off = 28

// Clauses to add, which clear this flag for this customer and bring them no new kind of flag.
pub fn suggest(
  clauses: [Clause],
  flagged: Run,
  flag: Flag,
  warning_days: WarningDays,
) -> List<Clause>? {
  // This holds because each guess is tried. That one is ever found is only tested.
  claim if result is some(added) {
    every left in run(clauses + added, flagged.story.customer, warning_days).flags {
      severity(left) != severity(flag) and flagged.flags.any(it => severity(it) == severity(left))
    }
  }

  // The harm: whoever the customer is, a write-off that's added never takes them by surprise.
  claim if result is some(added) {
    every anyone: Customer {
      log = play(clauses + added, anyone).invoice.log
      every entry in log {
        if entry.event is :written_off and entry.clause is some(by) and by >= clauses.size {
          log.any(it => it.event is :warned and it.day + warning_days <= entry.day)
        }
      }
    }
  }

  guesses(clauses, flagged.story, flag, warning_days).first_where(added => {
    after = run(clauses + added, flagged.story.customer, warning_days)
    after.flags.all(
      left => not is_same_kind(left, flag)
        and flagged.flags.any(earlier => is_same_kind(earlier, left))
    )
  })
}

// The smallest change comes first.
fn guesses(
  clauses: [Clause],
  story: Story,
  flag: Flag,
  warning_days: WarningDays,
) -> List<List<Clause>> {
  match flag {
    :unwarned(cut_off_on, _) => {
      day = Days.of(cut_off_on - warning_days) else return []
      [[warning_for(clauses, story, day)]]
    }
    :overdue_forever => {
      write_off = write_off_for(story)
      [
        [write_off],
        [Clause { ..write_off, action: :warn, days: write_off.days - warning_days }, write_off],
      ]
    }
    :card_never_tried(_) => [[Clause { action: :retry, trigger: :new_card, days: 0 }]]
  }
}

// It covers the same plans as the cut-off, but only this customer's reason, since the others may
// well be warned already.
fn warning_for(clauses: [Clause], story: Story, day: Days) -> Clause {
  cut_off = story.invoice.log.first_where(is_cut_off)?.clause else panic("a clause cut them off")
  reason = play(clauses, story.customer, last_day: day).invoice.reason
  Clause {
    action: :warn,
    trigger: :calendar,
    days: day,
    plans: clauses[cut_off].plans,
    reasons: [reason],
  }
}

// It leaves a quiet week after the last thing that happens, if the calendar has room for that.
fn write_off_for(story: Story) -> Clause {
  last_day = story.invoice.log.last()?.day else panic("a log begins with the renewal")
  days = (last_day + 7).clamp(earliest_write_off, max_days)
  Clause { action: :write_off, trigger: :calendar, days, plans: [story.customer.plan] }
}
