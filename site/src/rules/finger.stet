// Decides when a slider's thumb sets its lean.
//
// A browser moves the thumb as soon as a finger lands, before it knows whether that's a tap, a drag
// or the start of a scroll. A scroll can't change the lean, for three reasons:
//
// 1. While the finger rests, the thumb's place is only noted, and it's used if the finger lifts.
// 2. If a drag turns out to be a scroll, the lean goes back to what it was.
// 3. During a scroll, the thumb is ignored.
import ./design { Lean }

pub type Finger =
  // Nothing is touching the slider, so only the keys can move its thumb.
  | away
  // A pointer is down. It's a mouse unless a touch follows.
  | landing
  // A finger is down and still. `tapped` is where its landing put the thumb.
  | resting(tapped: Lean?)
  // The finger has set off, but the thumb hasn't followed it. It's no longer a tap.
  | moving
  // The thumb is following the finger, and the lean was `from` before it did.
  | dragging(from: Lean)
  // The browser has taken the touch for a scroll, which lasts until the last finger lifts.
  | scrolling

// What the browser reports. When it takes a touch for a scroll, it cancels that touch's pointer.
pub type Signal =
  | thumb_moved(to: Lean)
  | pointer_down
  | pointer_up
  | pointer_canceled
  | touch_started
  | touch_moved
  | last_touch_ended
  | touch_canceled

// The finger's next state, and the lean to set, if any. `lean` is the one that the shape has now.
pub table next(finger: Finger, signal: Signal, lean: Lean) -> (Finger, Lean?) {
  // The keys and the mouse set the lean at once.
  :away             | :pointer_down     | _ => (:landing, none)
  :away or :landing | :thumb_moved(to)  | _ => (finger, to)
  :landing          | :pointer_up       | _ => (:away, none)
  :away or :landing | :pointer_canceled | _ => (:away, none)

  // A tap sets it when the finger lifts.
  :landing          | :touch_started    | _ => (:resting(none), none)
  :resting(_)       | :thumb_moved(to)  | _ => (:resting(to), none)
  :resting(tapped)  | :last_touch_ended | _ => (:away, tapped)

  // A drag sets it as it goes.
  :resting(_)       | :touch_moved      | _ => (:moving, none)
  :moving           | :thumb_moved(to)  | _ => (:dragging(lean), to)
  :dragging(_)      | :thumb_moved(to)  | _ => (finger, to)

  // If the page is still gliding, a swipe can drag the thumb before it's taken for a scroll.
  :dragging(from)   | :pointer_canceled | _ => (:scrolling, from)
  _                 | :pointer_canceled | _ => (:scrolling, none)

  // A finger that joins a scroll isn't reported as a pointer.
  :away             | :touch_started    | _ => (:scrolling, none)
  :scrolling        | :thumb_moved(_)   | _ => (:scrolling, none)

  // However a touch ends, the slider is free again. Nothing else makes any difference.
  _                 | :last_touch_ended | _ => (:away, none)
  _                 | :touch_canceled   | _ => (:away, none)
  else                                      => (finger, none)
}
