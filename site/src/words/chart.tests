import ../rules/clause { Clause, Days, Span }
import ../rules/customer { Customer }
import ../rules/rule_helpers { move_on_day, on_day, scripted, silent }
import ../rules/story { play }

fn last_day(clauses: [Clause]) -> Int { axis_for([play(clauses, silent(:declined))]).last_day }

test "the axis is whole weeks, and reaches past the last thing that happens" {
  expect axis_for([]).last_day == 14
  expect last_day([on_day(20, :write_off)]) == 21
  expect last_day([on_day(21, :write_off)]) == 28
}

test "endless retries don't stretch the axis, but a late suspension among them does" {
  endless = Clause { action: :retry, trigger: :failure, days: 2 }
  expect last_day([endless]) == 35
  expect last_day([endless, on_day(50, :suspend)]) == 56
}

test "a late warning or card change among endless retries is on the axis" {
  weekly = Clause { action: :retry, trigger: :failure, days: 7 }
  expect last_day([weekly, on_day(45, :warn)]) == 49

  // The new card is first tried on day 56.
  swapper = scripted(:declined, [move_on_day(50, :empty_card)])
  expect axis_for([play([weekly], swapper)]).last_day == 63
}

test "the axis has room for what was canceled, and stops at 13 weeks" {
  expect last_day([on_day(5, :write_off), on_day(30, :remind)]) == 35
  chase = Clause { action: :retry, trigger: :failure, days: 45, attempts: Span { from: 1, to: 3 } }
  expect last_day([chase]) == 91
}

test "a mark on the last day of the axis is drawn, and a later one isn't" {
  story = play([on_day(14, :remind), on_day(15, :warn)], silent(:declined))
  expect marks(beats.beats(story), Axis { last_day: 14 }).map(mark => mark.beat.day) == [0, 14]
}

test "nothing is drawn after a write-off" {
  invoice = play([on_day(4, :suspend), on_day(9, :write_off)], silent(:declined)).invoice
  expect stretches(invoice, Axis { last_day: 14 }) == [
    Stretch { standing: :overdue, from: 0, to: 4 },
    Stretch { standing: :suspended, from: 4, to: 9 },
  ]
}

test "marks that would cover each other are fanned out, or if they're notices, stacked" {
  swap = move_on_day(5, :empty_card)
  story = play([on_day(3, :retry), on_day(3, :remind), on_day(3, :warn)], scripted(:declined, [
    swap,
    swap,
  ]))

  found = marks(beats.beats(story), Axis { last_day: 14 })
  expect found.map(mark => (mark.beat.symbol, mark.place, mark.crowd, mark.tier(:wide))) == [
    (:declined, 0, 1, 0),
    (:declined, 0, 1, 0),
    (:remind, 0, 1, 0),
    (:warn, 0, 1, 1),
    (:new_card, 0, 2, 0),
    (:new_card, 1, 2, 0),
  ]
}

test "notices on nearby days are only stacked where there's no room for them side by side" {
  story = play([on_day(3, :remind), on_day(5, :warn), on_day(6, :suspend)], silent(:declined))
  found = marks(beats.beats(story), Axis { last_day: 28 })[1..]
  expect Width.all.map(width => found.map(mark => mark.tier(width)))
    == [[0, 1, 0], [0, 0, 1], [0, 0, 0]]
}

test "a run of daily attempts is squeezed, all but the last" {
  story = play([on_day(1, :retry), on_day(2, :retry), on_day(3, :remind)], silent(:declined))
  expect marks(beats.beats(story), Axis { last_day: 14 }).map(mark => mark.is_squeezed)
    == [true, true, false, false]
}

test "whatever the policy, the marks are in order and everything is on the axis" (
  clauses: List<Clause>,
  customer: Customer,
) {
  story = play(clauses, customer)
  axis = axis_for([story])
  days = marks(beats.beats(story), axis).map(mark => mark.beat.day)
  expect days == days.sorted() and days[0] == 0
  expect days.all(day => 0.0 < axis.at(day) < 100.0)
  expect stretches(story.invoice, axis).all(it => 0 <= it.from < it.to <= axis.last_day)
}

test "in the first 13 weeks, a timeline only leaves out what a clause has been seen to do before" (
  clauses: List<Clause>,
  customer: Customer,
  retry_gap: Days,
) {
  story = play(clauses + [Clause { action: :retry, trigger: :failure, days: retry_gap }], customer)
  all = beats.beats(story)
  drawn = marks(all, axis_for([story])).map(mark => mark.beat)
  for beat in all {
    if beat.state is not :happened or beat.day > 91 or drawn.has(beat) { continue }
    expect beat.clause is not none
    expect drawn.any(other => other.clause == beat.clause and other.symbol == beat.symbol)
  }
}
