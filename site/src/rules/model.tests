// Compares `play` with a slow model that has no queue. Each day the model looks back over all that
// has happened, and asks of every clause whether it comes due. It shares no code with `play`.
// The model comes first, then the generators, and then the tests.
import ./clause { Action, Clause, Days, Span, Trigger }
import ./comparison { Grade, Harm, compare }
import ./customer { Cue, Customer, Move, MoneyDays, Payday, Step }
import ./flags { WarningDays }
import ./invoice { Event }
import ./rule_helpers { on_day }
import ./run { run, totals }
import ./story { Story, play }
import ./terms { Plan, Reason, Weekday }

// ---- The model

// The state of things when a clause might have been set off.
data Occasion { trigger: Trigger, day: Int, reason: Reason, attempts: Int }

data Model {
  customer: Customer,
  // What's wrong with each number, and which piece of plastic it's a number of.
  faults: List<Reason?>,
  plastic: List<Int> = [0],
  reason: Reason,
  card: Int = 1,
  attempts: Int = 0,
  is_over: Bool = false,
  occasions: List<Occasion> = [],
  events: List<(Int, Event)> = [],
  good_days: List<Int> = [],
  private_moves: List<(Int, Move)> = [],
  // The day and the plastic of each card that was entered, and is still waiting for an attempt.
  untried: List<(Int, Int)> = [],
  // The day that the story has reached, and how many of that day's actions have had their turn.
  today: Int = 0,
  turns_taken: Int = 0,
}

fn within(limits: Span, n: Int) -> Bool {
  n >= limits.from and not (limits.to is some(to) and n > to)
}

fn Model.weekday(self, day: Int) -> Int { (Int(@customer.due_on) + day) % 7 }

fn Model.occasion(self, trigger: Trigger, day: Int) -> Occasion {
  Occasion { trigger, day, reason: @reason, attempts: @attempts }
}

// A warning, suspension or write-off for a set day goes by the reason that the renewal failed.
fn Model.reason_for(self, clause: Clause, occasion: Occasion) -> Reason {
  match (clause.trigger, clause.action) {
    (:calendar, :warn | :suspend | :write_off) => @customer.reason
    else => occasion.reason
  }
}

fn Model.is_due(self, clause: Clause, occasion: Occasion, today: Int) -> Bool {
  if clause.trigger != occasion.trigger or not clause.plans.has(@customer.plan) { return false }
  if not clause.reasons.has(@reason_for(clause, occasion)) { return false }
  if not within(clause.attempts, occasion.attempts) { return false }
  if clause.trigger != :calendar and not within(clause.overdue, occasion.day) { return false }

  var day = occasion.day + clause.days
  if clause.days == 0 and clause.action == :retry and clause.trigger != :new_card { day += 1 }
  while clause.weekday is some(weekday) and @weekday(day) != Int(weekday) { day += 1 }
  day == today
}

fn Model.has_money(self, today: Int) -> Bool {
  var fridays = 0, found = false
  for day in 1..=today {
    if @weekday(day) != 4 { continue }
    fridays += 1
    is_payday =
      @customer.payday == :weekly or (@customer.payday == :every_second and fridays % 2 == 1)
    if is_payday and today - day < @customer.money_days { found = true }
  }

  found
}

fn Model.decline(edit self, day: Int, reason: Reason) {
  @reason = reason
  @attempts += 1
  @events.push((day, :declined(@card, reason)))
  @occasions.push(@occasion(:failure, day))
}

fn Model.end(edit self, day: Int, event: Event) {
  @events.push((day, event))
  @is_over = true
}

fn Model.use_card(edit self, day: Int, card: Int) {
  if card == @card { return }
  @card = card
  @events.push((day, :card_changed(card)))
  @occasions.push(@occasion(:new_card, day))
  @untried.retain(((entered_on, _)) => entered_on != day)
}

fn Model.cue_day(self, cue: Cue) -> Int? {
  wanted: List<Event> = match cue {
    :renewal => return 0
    :any_notice => [:reminded, :asked_for_card, :warned]
    :card_request => [:asked_for_card]
    :warning => [:warned]
    :suspension => [:suspended]
  }

  @events.first_where(((_, event)) => wanted.has(event))?.0
}

fn Model.is_card_on_file(self, number: Int) -> Bool { @plastic[number - 1] == @plastic[@card - 1] }

fn Model.is_reported(self) -> Bool {
  @events.any(((_, event)) => event is :declined(number, :closed) and @is_card_on_file(number))
}

fn Model.set_fault(edit self, fault: Reason?) {
  for number in 1..=@faults.size {
    if @is_card_on_file(number) { @faults[number - 1] = fault }
  }
}

fn Model.make_move(edit self, day: Int, move: Move) {
  before = @faults[@card - 1]
  match move {
    :good_card | :empty_card => {
      @faults.push(if move == :empty_card { :no_funds } else { none })
      @plastic.push(@plastic.size)
      @use_card(day, @faults.size)
    }
    :same_card => {
      @faults.push(before)
      @plastic.push(@plastic[@card - 1])
      @events.push((day, :card_reentered(@card, @faults.size)))
      @card = @faults.size
      @occasions.push(@occasion(:new_card, day))
      @untried.retain(((entered_on, _)) => entered_on != day)
    }
    :first_card => @use_card(day, 1)
    :transfer => @end(day, :transferred)
    :call_bank => if @faults[@card - 1] is some(:no_funds | :declined) { @set_fault(none) }
    :close_card => @set_fault(:closed)
  }

  if move is :good_card | :empty_card | :same_card and not @is_reported() {
    @untried.push((day, @plastic[@card - 1]))
  }

  if move is :call_bank | :close_card and @faults[@card - 1] != before {
    @private_moves.push((day, move))
  }
}

fn Model.retry(edit self, day: Int) {
  if @is_reported() { return @events.push((day, :retry_blocked(@card))) }
  tried = @plastic[@card - 1]
  @untried.retain(((_, plastic)) => plastic != tried)
  match @faults[@card - 1] {
    none => @end(day, :charged(@card))
    some(:no_funds) if @has_money(day) => @end(day, :charged(@card))
    some(reason) => @decline(day, reason)
  }
}

fn Model.act(edit self, day: Int, action: Action) {
  match action {
    :retry => @retry(day)
    :remind => @events.push((day, :reminded))
    :ask_for_card => @events.push((day, :asked_for_card))
    :warn => @events.push((day, :warned))
    :suspend => if @cue_day(:suspension) is none { @events.push((day, :suspended)) }
    :write_off => @end(day, :written_off)
  }
}

fn Model.is_asked_for(self, clauses: [Clause], action: Action, day: Int) -> Bool {
  clauses.any(
    clause => clause.action == action
      and (@is_due(clause, @occasion(:calendar, 0), day)
        or @occasions.any(occasion => @is_due(clause, occasion, day)))
  )
}

fn modeled(clauses: [Clause], customer: Customer, last_day: Int) -> Model {
  var model = Model { customer, faults: [customer.reason], reason: customer.reason }
  model.decline(0, customer.reason)
  for day in 0..=last_day {
    model.today = day
    model.turns_taken = 0
    for step in customer.steps {
      if model.cue_day(step.after) == day - step.days { model.make_move(day, step.move) }
      if model.is_over { return model }
    }

    fault = model.faults[model.card - 1]
    if fault is none or (fault == :no_funds and model.has_money(day)) { model.good_days.push(day) }

    for action in Action.all {
      model.turns_taken += 1
      if model.is_asked_for(clauses, action, day) { model.act(day, action) }
      if model.is_over { return model }
    }
  }

  model
}

// What the clauses would still do if nothing else changed. None looks more than 66 days ahead.
fn Model.still_to_come(self, clauses: [Clause]) -> List<(Int, Int)> {
  var found = List<(Int, Int)>()
  for day in @today..=@today + 70 {
    for turn, action in Action.all {
      if day == @today and turn < @turns_taken { continue }
      if action == :suspend and @cue_day(:suspension) is not none { continue }
      if @is_asked_for(clauses, action, day) { found.push((day, Int(action))) }
    }
  }

  found
}

fn Model.has_paid(self) -> Bool {
  @events.any(((_, event)) => event is :charged(_) | :transferred)
}

fn Model.untried_day(self) -> Int? {
  if @has_paid() { none } else { @untried.last()?.0 }
}

fn Model.flagged(self, warning_days: Int) -> List<Harm> {
  var found = List<Harm>()
  if @events.first_where(((_, event)) => event is :suspended | :written_off) is some((day, _)) {
    if (@cue_day(:warning) else day) + warning_days > day { found.push(:unwarned) }
  }

  if not @is_over { found.push(:overdue_forever) }
  if @untried_day() is not none { found.push(:card_never_tried) }
  found
}

fn modeled_losses(before: Model, after: Model, warning_days: Int) -> List<Harm> {
  var found = List<Harm>()
  if before.has_paid() and not after.has_paid() { found.push(:unpaid) }
  found.append(after.flagged(warning_days).filter(it => not before.flagged(warning_days).has(it)))
  is_newly_suspended =
    after.cue_day(:suspension) is not none and before.cue_day(:suspension) is none
  if before.has_paid() and after.has_paid() and is_newly_suspended { found.push(:suspended_first) }

  found
}

// ---- The generators

// The numbers are small, so that things often fall on the same day.
type Few = Int where 0 <= it <= 9

// Every number of days is multiplied by this, so that things still fall together late in a story.
type Pace = Int where 1 <= it <= 12

fn paced(days: Int, pace: Pace) -> Days { min(days * pace, 60) }

data Sketch {
  action: Action,
  trigger: Trigger,
  days: Few,
  weekday: Weekday?,
  left_out: (Reason?, Plan?),
  attempts: (Few, Few)?,
  overdue: (Few, Few)?,
}

fn span(bounds: (Few, Few)?, pace: Pace) -> Span {
  (from, more) = bounds else return Span { from: 0 }
  Span { from: paced(from / 2, pace), to: paced(from / 2 + more, pace) }
}

fn Sketch.clause(self, pace: Pace) -> Clause {
  Clause {
    action: @action,
    trigger: @trigger,
    days: paced(@days, pace),
    weekday: @weekday,
    reasons: Reason.all.filter(reason => reason != @left_out.0),
    plans: Plan.all.filter(plan => plan != @left_out.1),
    attempts: span(@attempts, 1),
    overdue: span(@overdue, pace),
  }
}

data Scene {
  sketches: List<Sketch>,
  retry_gap: Few?,
  who: (Plan, Reason, Weekday, Payday, MoneyDays),
  script: List<(Move, Few, Cue)>,
}

fn Scene.clauses(self, pace: Pace) -> List<Clause> {
  var clauses = @sketches.map(sketch => sketch.clause(pace))

  // Random clauses seldom keep a story going for long.
  if @retry_gap is some(days) {
    clauses.push(Clause { action: :retry, trigger: :failure, days: paced(days, pace) })
  }

  clauses
}

fn Scene.customer(self, pace: Pace) -> Customer {
  (plan, reason, due_on, payday, money_days) = @who
  steps = @script.map(((move, days, after)) => Step { move, days: paced(days + 1, pace), after })
  Customer { name: "Sam", plan, reason, due_on, payday, money_days, steps }
}

// A scene seldom has several cards and few retries, so the tests of untried cards draw this
// instead.
fn card_changer(reason: Reason, changes: [(Few, Few)]) -> Customer {
  moves = [Move.good_card, Move.empty_card, Move.first_card, Move.same_card, Move.close_card]
  steps =
    changes.map(((move, day)) => Step { move: moves[move % 5], days: day + 1, after: :renewal })
  Customer { name: "Sam", plan: :team, reason, steps }
}

// ---- The tests

fn expect_as_modeled(story: Story, clauses: [Clause], customer: Customer, last_day: Int) {
  model = modeled(clauses, customer, last_day)
  invoice = story.invoice
  expect invoice.log.map(entry => (entry.day, entry.event)) == model.events
  expect invoice.days_overdue == model.today
  expect invoice.is_suspended == (model.cue_day(:suspension) is not none)
  expect story.good_days == model.good_days
  expect story.private_moves.map(it => (it.day, it.move)) == model.private_moves

  bookings = if model.is_over { invoice.canceled } else { invoice.pending }
  expect Set.of(bookings.map(it => (it.day, Int(it.action))))
    == Set.of(model.still_to_come(clauses))
}

fn flagged_day(clauses: [Clause], customer: Customer) -> Int? {
  for flag in run(clauses, customer, 3).flags {
    if flag is :card_never_tried(day) { return day }
  }

  none
}

test "a story is what the slow model says" (scene: Scene) {
  (clauses, customer) = (scene.clauses(1), scene.customer(1))
  expect_as_modeled(play(clauses, customer, last_day: 40), clauses, customer, 40)
}

test "a whole year, with waits of up to 60 days, is what the slow model says" (
  scene: Scene,
  pace: Pace,
) {
  set_time_limit(120s)
  (clauses, customer) = (scene.clauses(pace), scene.customer(pace))
  expect_as_modeled(run(clauses, customer, 3).story, clauses, customer, 365)
}

test "a story that's stopped on any day is what the slow model says" (
  scene: Scene,
  pace: Pace,
  day: Days,
) {
  (clauses, customer) = (scene.clauses(pace), scene.customer(pace))
  expect_as_modeled(play(clauses, customer, last_day: day), clauses, customer, day)
}

// A scene seldom changes its reason before a clause that cares, so this tries each way of doing so.
test "a failure for a new reason affects each kind of clause as the slow model says" {
  (action, trigger) = (Action.all[each(0..Action.all.size)], Trigger.all[each(0..Trigger.all.size)])
  weekday: Weekday? = each(none, some(Weekday.thursday))
  retry = on_day(2, :retry)
  for reason in Reason.all {
    clauses = [retry, Clause { action, trigger, days: 5, weekday, reasons: [reason] }]
    for move in [Move.empty_card, Move.close_card] {
      steps: List<Step> = [
        Step { move, days: 1, after: :renewal },
        Step { move: :empty_card, days: 3, after: :renewal },
      ]
      customer = Customer { name: "Sam", plan: :team, reason: :declined, steps }
      expect_as_modeled(play(clauses, customer, last_day: 20), clauses, customer, 20)
    }
  }
}

// A scene seldom does much to one card, so this tries every script of four moves on a card.
test "a card with several numbers is what the slow model says" {
  set_time_limit(120s)
  reason = Reason.all[each(0..Reason.all.size)]
  moves = [Move.same_card, Move.empty_card, Move.first_card, Move.call_bank, Move.close_card]
  clauses = [2, 4].map(days => on_day(days, :retry))
  for script in 0..moves.size.pow(4) {
    steps = List.filled_by(4, i => {
      Step { move: moves[script / moves.size.pow(i) % moves.size], days: i + 1, after: :renewal }
    })

    customer = Customer { name: "Sam", plan: :team, reason, steps }
    story = play(clauses, customer, last_day: 4)
    model = modeled(clauses, customer, 4)
    expect story.invoice.log.map(entry => (entry.day, entry.event)) == model.events
    expect story.good_days == model.good_days
  }
}

test "a new card that's never tried, and its day, are what the slow model says" (
  reason: Reason,
  changes: List<(Few, Few)>,
  retry_days: (Few, Few),
) {
  customer = card_changer(reason, changes)
  clauses = [retry_days.0, retry_days.1].map(days => on_day(days, :retry))
  expect flagged_day(clauses, customer) == modeled(clauses, customer, 365).untried_day()
}

// The harm: the flag blames the rules for a card that no clause could have tried.
test "nobody is flagged for a new card if every card change is retried at once" (
  reason: Reason,
  changes: List<(Few, Few)>,
) {
  at_once = Clause { action: :retry, trigger: :new_card, days: 0 }
  expect flagged_day([at_once], card_changer(reason, changes)) is none
}

test "attempts, notices and days of unpaid service are what the slow model says" (
  scene: Scene,
  pace: Pace,
) {
  set_time_limit(120s)
  (clauses, customer) = (scene.clauses(pace), scene.customer(pace))
  model = modeled(clauses, customer, 365)
  var attempts = model.attempts, notices = 0, unpaid_days = 365
  for (day, event) in model.events {
    if event is :charged(_) { attempts += 1 }
    if event is :reminded | :asked_for_card | :warned { notices += 1 }
    if event is :charged(_) | :transferred | :suspended | :written_off {
      unpaid_days = min(unpaid_days, day)
    }
  }

  sum = totals([run(clauses, customer, 3)])
  expect (sum.attempts, sum.notices, sum.unpaid_days) == (attempts, notices, unpaid_days)
}

// The draft is the scene's policy with a few clauses added and removed, as a real one would be.
test "gains, losses and grades are what the slow model says" (
  scene: Scene,
  added: List<Sketch>,
  removed: Few,
  warning_days: WarningDays,
) {
  set_time_limit(120s)
  (in_force, customer) = (scene.clauses(1), scene.customer(1))
  draft = added.map(sketch => sketch.clause(1)) + in_force[min(removed, in_force.size)..]
  (before, after) = (modeled(in_force, customer, 365), modeled(draft, customer, 365))
  gains = modeled_losses(after, before, warning_days)
  losses = modeled_losses(before, after, warning_days)
  grade: Grade = if not losses.is_empty() {
    if gains.is_empty() { :worse } else { :mixed }
  } else if not gains.is_empty() {
    :better
  } else if before.events == after.events and before.private_moves == after.private_moves {
    :same
  } else {
    :changed
  }

  found = compare(run(in_force, customer, warning_days), run(draft, customer, warning_days))
  expect found.grade == grade and found.gains == gains and found.losses == losses
}
