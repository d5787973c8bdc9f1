import test_tabs { BoundingBox, BrowserTab, css, open_tab, wait }
import ../rules/clause { Action, Span }
import ../rules/customer { Customer }
import ../rules/workspace { Workspace }
import ./page_helpers { choose, in_lane, marks, open_marked, save_elsewhere }

with test_tabs

test "a payment shows what it canceled" {
  expect marks(open_tab("/"), "Omar") == [
    "Day 0, Wednesday. The renewal fails: an expired card",
    "Day 0, Wednesday. A new card is asked for (N2)",
    "Day 3, Saturday. Attempt 2 fails on card 1: an expired card (R1)",
    "Day 4, Sunday. The customer changes to card 2",
    "Day 6, Tuesday. Attempt 3 collects the payment from card 2 (R1)",
    "Day 14, Wednesday. The payment canceled this suspension (C1)",
    "Day 25, Sunday. The payment canceled this write-off (C2)",
  ]
}

test "a card payment shows the retry that it called off" {
  tab = open_tab("/")
  choose(tab, "Strict")
  tab.click("Add a retry")
  tab.type("When", "On a set day overdue")
  tab.type("Day", "8")
  tab.type("Attempts so far, to", "20")

  // Omar is asked for a card on day 0, and the one that he adds on day 4 is tried at once.
  expect marks(tab, "Omar")[7..] == [
    "Day 4, Sunday. Attempt 5 collects the payment from card 2 (R2)",
    "Day 5, Monday. The payment canceled this suspension (C1)",
    "Day 8, Thursday. The payment canceled this retry (R3)",
    "Day 10, Saturday. The payment canceled this write-off (C2)",
  ]
}

test "a closed card's retry is drawn as blocked" {
  tab = open_tab("/")
  expect marks(tab, "Nell")[2]
    == "Day 3, Friday. No retry, since card 1 was reported as closed (R1)"
  expect tab.count(in_lane("Nell", ".is-blocked")) == 1
  expect tab.count(in_lane("Nell", ".is-declined")) == 1
}

fn middle(box: BoundingBox) -> F64 { box.x + box.width / 2.0 }

// The day that's above this point, going by the ruler's own labels.
fn day_at(tab: BrowserTab, x: F64) -> Int {
  zero = middle(tab.bounding_box(css(".ticks > span", text: "0")))
  week = middle(tab.bounding_box(css(".ticks > span", text: "7"))) - zero
  ((x - zero) / week * 7.0).round().to_int_clamped(-99, 99)
}

fn days_of(tab: BrowserTab, target: Str) -> List<Int> {
  tab.bounding_boxes(target).map(box => day_at(tab, middle(box)))
}

fn ends_of(tab: BrowserTab, target: Str) -> List<(Int, Int)> {
  tab.bounding_boxes(target).map(box => (day_at(tab, box.x), day_at(tab, box.x + box.width)))
}

test "everything is drawn under its day on the ruler" {
  tab = open_tab("/")
  tab.resize(1440, 900)
  expect tab.texts(css(".ticks > span")) == ["0", "7", "14", "21", "28"]
  expect days_of(tab, in_lane("Maya", ".is-declined")) == [0, 3, 6, 9]
  expect days_of(tab, in_lane("Maya", ".good-day")) == [4, 5, 11, 12, 18, 19, 25]
  expect days_of(tab, in_lane("Omar", ".friday")) == [2, 9, 16, 23]
  expect days_of(tab, in_lane("Omar", ".canceled")) == [14, 25]
  expect ends_of(tab, in_lane("Maya", ".stretch.overdue")) == [(0, 14)]
  expect ends_of(tab, in_lane("Maya", ".stretch.suspended")) == [(14, 25)]
  expect ends_of(tab, in_lane("Omar", ".stretch")) == [(0, 6), (6, 28)]
  expect ends_of(tab, in_lane("Viktor", ".stretch")) == [(0, 28)]
  expect tab.count(css(".goes-on")) == 1 and tab.count(in_lane("Viktor", ".goes-on")) == 1
}

test "the line for the chosen day is drawn under that day" {
  tab = open_tab("/")
  tab.resize(1440, 900)
  tab.type("Stop at day", "10")
  expect days_of(tab, in_lane("Maya", ".today")) == [10]
  expect ends_of(tab, in_lane("Maya", ".stretch")) == [(0, 10)]
  expect days_of(tab, in_lane("Maya", ".pending")) == [14, 25]
}

test "the timeline in force is drawn under the draft's, on the same ruler" {
  tab = open_marked()
  tab.resize(each(1440, 360), 900)
  choose(tab, "Strict")
  expect days_of(tab, in_lane("Maya", ".is-declined")) == [0, 1, 2, 3, 0, 3, 6, 9]
  expect days_of(tab, in_lane("Maya", ".is-write_off")) == [10, 25]
  [draft, in_force] = tab.bounding_boxes(in_lane("Maya", ".track")) else panic("Maya has two")
  expect in_force.y >= draft.y + draft.height
  expect in_force.x == draft.x and in_force.width == draft.width
}

fn are_apart(a: BoundingBox, b: BoundingBox) -> Bool {
  a.x + a.width <= b.x or b.x + b.width <= a.x or a.y + a.height <= b.y or b.y + b.height <= a.y
}

// Nell gets every notice on days 10 to 19 and is suspended among them. A retry on day 88 makes her
// timeline as long as one can be.
fn crowded_work() -> Workspace {
  var clauses: List<Clause> = [
    Clause { action: :retry, trigger: :failure, days: 44, attempts: Span { from: 1, to: 2 } },
    Clause { action: :suspend, trigger: :calendar, days: 12 },
  ]
  for days in 10..20 {
    for action in [Action.remind, Action.ask_for_card, Action.warn] {
      clauses.push(Clause { action, trigger: :calendar, days })
    }
  }

  Workspace { clauses, customers: [Customer { name: "Nell", plan: :team, reason: :declined }] }
}

fn expect_each_notice_seen(tab: BrowserTab, within: Str) {
  track = tab.bounding_box(css("{within} .track"))
  boxes = tab.bounding_boxes(css("{within} .vendor-row"))
  expect boxes.size == 31
  for i, box in boxes {
    expect box.y >= track.y and boxes[..i].all(other => are_apart(box, other))
  }
}

test "on the longest timeline no notice covers another, and each is above its day" {
  set_time_limit(120s)
  tab = open_tab("/")
  save_elsewhere(tab, crowded_work())
  expect tab.texts(css(".ticks > span")).last() == "91"

  // The timeline is then at its narrowest, and just wide enough for each of the other layouts.
  for width in [320, 470, 730, 780, 1170, 1380] {
    tab.resize(width, 900)
    expect_each_notice_seen(tab, ".lane")
    expect days_of(tab, css(".lane .is-warn")) == List.filled_by(10, i => 10 + i)
  }

  tab.resize(320, 900)
  tab.click("Edit Nell")
  wait(1s)
  expect_each_notice_seen(tab, ".preview")
}
