// Scrolling over an open clause, which must never change it, and dragging its sliders by finger.
import test_tabs { BrowserTab, css, open_blank_tab }
import ./page_helpers { click_clause }

with test_tabs

fn open_phone() -> BrowserTab {
  tab = open_blank_tab()
  tab.add_touch_screen()
  tab.resize(390, 800)
  tab.visit("/")
  tab
}

fn slider(label: Str) -> Text { css("[role=group][aria-label='{label}']") }

fn r1_limits(tab: BrowserTab) -> List<Text> {
  tab.texts(css(".clause-group:first-of-type .conditions > span"))
}

fn handles(tab: BrowserTab) -> List<Text> {
  labels = [
    "Attempts so far, from",
    "Attempts so far, to",
    "Days overdue, from",
    "Days overdue, to",
  ]
  labels.map(label => tab.value(label))
}

// Swipes from a point near the target's lower edge, by this far, and returns whether the page
// scrolled.
fn swipe(tab: BrowserTab, target: Str, x: F64, right: F64, down: F64) -> Bool {
  y = tab.bounding_box(target).height - 12.0
  tab.finger_down(target, x, y)
  top = tab.bounding_box(css(".policy")).y
  tab.finger_move(target, x + right, y + down)
  tab.finger_up()
  tab.bounding_box(css(".policy")).y != top
}

test "a swipe that starts on a slider scrolls the page, and leaves the clause alone" {
  // Each slider is tried away from its handles, and then on the edge of one.
  (label, x) = each(
    ("Attempts so far", 150.0),
    ("Attempts so far", 62.0),
    ("Days overdue", 150.0),
    ("Days overdue", 15.0),
  )
  tab = open_phone()
  click_clause(tab, "R1")
  expect swipe(tab, slider(label), x, 0.0, -100.0)
  expect r1_limits(tab) == ["Attempts 1 to 3"] and tab.is_disabled("Undo")
  expect handles(tab) == ["1", "3", "0", "60"]
  tab.reload()
  expect r1_limits(tab) == ["Attempts 1 to 3"]
}

test "a handle that a finger drags sideways is followed at once, and is one step to undo" {
  tab = open_phone()
  click_clause(tab, "R1")
  tab.finger_down(slider("Attempts so far"), 56.0, 12.0)
  tab.finger_move(slider("Attempts so far"), 89.0, 14.0)
  expect r1_limits(tab) == ["Attempts 1 to 5"]
  tab.finger_up()
  expect r1_limits(tab) == ["Attempts 1 to 5"]
  tab.click("Undo")
  expect r1_limits(tab) == ["Attempts 1 to 3"] and tab.is_disabled("Undo")
}

test "a tap on a slider moves its handle there" {
  tab = open_phone()
  click_clause(tab, "R1")
  tab.finger_down(slider("Attempts so far"), 150.0, 12.0)
  tab.finger_up()
  expect r1_limits(tab) == ["Attempts 1 to 9"]
}

// Nothing may be saved even for a moment, since that would cost every other tab its Undo.
test "no scrolling over any part of an open clause saves anything, or loses Undo or Redo" {
  set_time_limit(120s)

  // The last is as near to sideways as a swipe can be.
  (right, down) = each((0.0, -60.0), (25.0, 60.0), (-64.0, -64.0))
  tab = open_phone()
  for label in ["Follow N1", "Follow N2", "Undo"] { tab.click(label) }
  click_clause(tab, "R1")
  tab.scroll_by(css(".editor"), 0.0, 200.0)
  saved = tab.stored(:local, "workspace")
  always(
    () => tab.stored(:local, "workspace") == saved,
    () => {
      for part in 1..=tab.count(css(".editor > *")) {
        target = css(".editor > :nth-child({part})")
        for x in [70.0, 230.0, 325.0] {
          expect swipe(tab, target, x, right, down)
          tab.scroll_by(target, 0.0, down)
        }
      }
    },
  )

  expect not tab.is_disabled("Undo") and not tab.is_disabled("Redo")
  expect handles(tab) == ["1", "3", "0", "60"]
}

test "a second finger that lands on a slider while the page is scrolling changes nothing" {
  tab = open_phone()
  click_clause(tab, "R1")
  tab.finger_down(css(".editor .pair"), 100.0, 5.0)
  tab.finger_move(css(".editor .pair"), 100.0, -60.0)
  tab.finger_down(slider("Attempts so far"), 150.0, 12.0, finger: 2)
  tab.finger_up()
  tab.finger_up(finger: 2)
  expect handles(tab) == ["1", "3", "0", "60"] and tab.is_disabled("Undo")
}

test "a slider's keys work after a swipe" {
  tab = open_phone()
  click_clause(tab, "R1")
  expect swipe(tab, slider("Attempts so far"), 150.0, 0.0, -100.0)
  tab.press_in("Attempts so far, to", "right")
  expect r1_limits(tab) == ["Attempts 1 to 4"]
}
