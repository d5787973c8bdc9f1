// A slider with two thumbs, which a finger can scroll over without changing it.
import browser
import widgets/range_slider { Range }
import ./finger { Finger, Signal }

// `range` is what the caller has now, and the children go before the slider.
pub view TouchSlider(
  label: Str,
  range: Range,
  least: Int,
  most: Int,
  children: view(),
  on.slide: Range,
  ...div,
) {
  var thumbs = range
  var finger = Finger.trusted

  fn hear(signal: Signal) {
    (next, response) = @finger.after(signal)
    @finger = next
    match response {
      :leave => {}
      :accept => on.slide(@thumbs)
      :put_back => @thumbs = range
    }
  }

  fn press(event: PointerEvent) {
    is_finger = event.touch or event.pen
    hear(
      if is_finger { :finger_down(event.id, event.client_x, event.client_y) } else { :mouse_down }
    )
  }

  // The listener is passive, or the slider could take a swipe that would have scrolled.
  fn watch_touches(element: HTMLElement) {
    element.on_touchstart(_ => hear(:touch_start), passive: true)
  }

  <div
    on.pointermove={hear(:pointer_move(event.id, event.client_x, event.client_y))}
    on.pointerup={hear(:pointer_up)}
    on.pointercancel={hear(:pointer_cancel)}
    on.touchend={hear(:touch_end)}
    on.touchcancel={hear(:touch_cancel)}
    ...
  >
    children()
    <range_slider.Slider
      aria-label={label}
      low_label="{label}, from"
      high_label="{label}, to"
      min={least}
      max={most}
      value={edit @thumbs}
      on.mount={watch_touches(element)}
      on.pointerdown={press(event)}
      on.input={hear(:thumb_move)}
    />
  </div>
}
