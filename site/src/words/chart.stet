// Lays stories out along a shared axis of days overdue.
import ../rules/invoice { Entry, Event, Invoice }
import ../rules/story { Story }
import ./beats { Beat }

const shortest_axis = 14
const longest_axis = 91

// The least that a timeline shows of an invoice that's chased without end.
const endless_axis = 35

// The axis runs from day 0 to `last_day`, and each day has the same width.
pub data Axis { last_day: Size }

// Whole weeks, with room for every story and a day to spare.
pub fn axis_for(stories: [Story]) -> Axis {
  needed = stories.map(days_needed).max() else 0
  Axis { last_day: ((needed + 1).ceil_div(7) * 7).clamp(shortest_axis, longest_axis) }
}

fn days_needed(story: Story) -> Int {
  invoice = story.invoice
  logged: List<Int> = if invoice.pending.is_empty() {
    invoice.log.map(entry => entry.day)
  } else {
    [endless_axis - 1, last_new_day(invoice.log)]
  }

  days = logged
    + invoice.canceled.map(booking => booking.day)
    + story.private_moves.map(move => move.day)
  days.max() else 0
}

// After this day, the clauses only repeat themselves.
fn last_new_day(log: [Entry]) -> Int {
  var seen = Set<(Size?, Event)>(), day = 0
  for entry in log {
    if entry.clause is none or not seen.has((entry.clause, entry.event)) { day = entry.day }
    seen.add((entry.clause, entry.event))
  }

  day
}

fn suspended_on(invoice: Invoice) -> Int? {
  invoice.log.first_where(entry => entry.event is :suspended)?.day
}

// How far along the middle of a day is, in percent.
pub fn Axis.at(self, day: Int) -> F64 { (F64(day) + 0.5) * @day_width() }

pub fn Axis.day_width(self) -> F64 { 100.0 / F64(@last_day + 1) }

pub fn Axis.ticks(self) -> List<Int> { List.filled_by(@last_day / 7 + 1, week => week * 7) }

// The page doesn't measure a timeline, so its marks are stacked for each of these widths, and
// track.css picks one. `marks` is how many fit side by side at the least.
pub table Width | marks: Int {
  narrow        | 12
  medium        | 20
  wide          | 32
}

// `crowd` marks are fanned out over this day and row, and `place` of them come before this one. One
// that `is_squeezed` has another in its row on the next day, and has to fit in its own. The
// vendor's marks are stacked instead, and `tiers` has how far up this one goes at each Width.
pub data Mark { beat: Beat, place: Int, crowd: Int, is_squeezed: Bool, tiers: List<Size> }

pub fn marks(all: [Beat], axis: Axis) -> List<Mark> {
  shown = all.filter(beat => beat.day <= axis.last_day)
  vendor_days = shown.filter(is_stacked).map(beat => beat.day)
  stacks = Width.all.map(width => stack(vendor_days, (axis.last_day + 1).ceil_div(width.marks)))
  List.filled_by(shown.size, i => {
    beat = shown[i]
    stacked_before = shown[..i].count(is_stacked)
    Mark {
      beat,
      place: if is_stacked(beat) { 0 } else { shown[..i].count(other => collide(other, beat)) },
      crowd: if is_stacked(beat) { 1 } else { shown.count(other => collide(other, beat)) },
      is_squeezed: shown.any(other => follows(other, beat)),
      tiers: stacks.map(tiers => if is_stacked(beat) { tiers[stacked_before] } else { 0 }),
    }
  })
}

fn is_stacked(beat: Beat) -> Bool { beat.symbol.row is :vendor }

// Puts each day's mark on the lowest tier where it has room, if a mark is `span` days wide.
fn stack(days: [Int], span: Int) -> List<Size> {
  require span > 0
  claim result.size == days.size

  // No mark covers another.
  claim every later in 0..days.size {
    every earlier in 0..later {
      result[earlier] != result[later] or days[earlier] + span <= days[later]
    }
  }

  var tiers = List<Size>(), free_from = List<Int>()
  for i, day in days {
    // A tier is only free again once all the marks on it have been passed.
    invariant tiers.size == i
    invariant every earlier in 0..i {
      tiers[earlier] < free_from.size and days[earlier] + span <= free_from[tiers[earlier]]
    }

    tier = free_from.find_where(first_free => first_free <= day) else free_from.size
    if tier == free_from.size { free_from.push(day + span) } else { free_from[tier] = day + span }
    tiers.push(tier)
  }

  tiers
}

pub fn Mark.tier(self, width: Width) -> Size { @tiers[Int(width)] }

fn follows(a: Beat, b: Beat) -> Bool { a.day == b.day + 1 and a.symbol.row == b.symbol.row }

fn collide(a: Beat, b: Beat) -> Bool { a.day == b.day and a.symbol.row == b.symbol.row }

pub table Standing | label: Str {
  overdue          | "Overdue, service on"
  suspended        | "Suspended"
  paid             | "Paid up"
}

pub data Stretch { standing: Standing, from: Int, to: Int }

// The state of the subscription over time. Nothing follows a write-off.
pub fn stretches(invoice: Invoice, axis: Axis) -> List<Stretch> {
  end = invoice.days_overdue
  suspension = suspended_on(invoice) else end
  var all: List<Stretch> = [
    Stretch { standing: :overdue, from: 0, to: suspension },
    Stretch { standing: :suspended, from: suspension, to: end },
  ]
  if invoice.status is :paid {
    all.push(Stretch { standing: :paid, from: end, to: axis.last_day })
  }

  all.map(it => Stretch { ..it, to: min(it.to, axis.last_day) }).filter(it => it.from < it.to)
}
