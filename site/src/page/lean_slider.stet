// The slider that leans a shape toward one of its letters. It only passes on what the browser
// reports, and rules/finger.stet decides what that does to the lean.
import browser
import ../rules/design { Lean, Pair }
import ../rules/finger { Finger, Signal }

pub view LeanSlider(number: Int, pair: Pair, lean: Lean, on.slide: Lean) {
  var state = Finger.away

  fn hear(signal: Signal) {
    (next_state, next_lean) = finger.next(@state, signal, lean)
    @state = next_state
    if next_lean is some(chosen) { on.slide(chosen) }
  }

  fn end_touch(handle: EventHandle) {
    ended = browser.event_of(handle)?.as<TouchEvent>() else panic("a touch has ended")
    if ended.target_touches.is_empty() { hear(:last_touch_ended) }
  }

  <div class="slider">
    <span aria-hidden="true">{pair.upright.name}</span>
    <input
      type="range"
      min="0"
      max="100"
      aria-label="Lean of shape {number}"
      aria-valuetext={describe_lean(pair, lean)}
      value={lean}
      on.input={hear(:thumb_moved(value))}
      on.pointerdown={hear(:pointer_down)}
      on.pointerup={hear(:pointer_up)}
      on.pointercancel={hear(:pointer_canceled)}
      on.touchstart={hear(:touch_started)}
      on.touchmove={hear(:touch_moved)}
      on.touchend={end_touch(event.handle)}
      on.touchcancel={hear(:touch_canceled)}
    />
    <span aria-hidden="true">{pair.turned.name}</span>
  </div>
}

fn describe_lean(pair: Pair, lean: Lean) -> Text {
  "{100 - lean}% upright {pair.upright.name}, {lean}% turned {pair.turned.name}"
}
