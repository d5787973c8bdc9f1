// Tells a finger that drags a slider from one that scrolls the page. The browser moves a thumb as
// soon as a finger lands, before it knows which, so that only counts once the finger has lifted or
// gone sideways.

pub type Finger =
  // There's no finger, or it's known to be dragging. The thumbs count, as for a mouse or the keys.
  | trusted
  // A finger landed here, and the thumbs may move but don't count yet.
  | undecided(id: Int, x: F64, y: F64)
  // The page is scrolling, and the thumbs stay put until the touch ends.
  | ignored

// What the browser reports. A finger sends both pointer and touch events, the pointer's first.
pub type Signal =
  | mouse_down
  | finger_down(id: Int, x: F64, y: F64)
  | pointer_move(id: Int, x: F64, y: F64)
  | pointer_up
  | pointer_cancel
  | touch_start
  | touch_end
  | touch_cancel
  | thumb_move

// What's to be done with the thumbs.
pub type Response = leave | accept | put_back

// A finger that has gone this many pixels further across than up or down isn't scrolling.
const drag_distance = 16.0

pub fn Finger.after(self, signal: Signal) -> (Finger, Response) {
  match (self, signal) {
    (_, :mouse_down | :touch_cancel) => (:trusted, :leave)
    (_, :finger_down(id, x, y)) => (:undecided(id, x, y), :leave)
    (:trusted, :thumb_move) => (:trusted, :accept)

    // A drag, and a tap.
    (:undecided(id, x, y), :pointer_move(moved, to_x, to_y))
      if moved == id and (to_x - x).abs() - (to_y - y).abs() >= drag_distance => (:trusted, :accept)
    (:undecided(_, _, _), :pointer_up) => (:trusted, :accept)

    // The browser has taken this finger to scroll with.
    (:undecided(_, _, _), :pointer_cancel) => (:ignored, :put_back)

    // A finger that lands while the page is already scrolling sends no pointerdown.
    (:trusted, :touch_start) => (:ignored, :leave)

    (:ignored, :thumb_move | :pointer_cancel) => (:ignored, :put_back)
    (:ignored, :touch_end) => (:trusted, :leave)
    else => (self, :leave)
  }
}
