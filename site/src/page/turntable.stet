// Turns the card, by a button, by hand or round and round by itself.
import ../card/spin { Spin }
import ../shapes/geometry { Point }

// A pointer that's holding the card.
data Grip { pointer: Int, start: Point, last: Point, start_angle: F64, has_moved: Bool = false }

// A press that strays less than this many pixels is a click.
const click_slack = 6.0

pub var motion = Spin()
pub var is_spinning = not prefers_stillness()
var grip: Grip? = none

fn prefers_stillness() -> Bool { Window.matches_media("(prefers-reduced-motion: reduce)") }

task keep_spinning {
  run while @is_spinning

  loop {
    await sleep(2.6s)

    // Timers run on when frames don't, as in a hidden tab, and the turns mustn't pile up.
    if @motion.is_at_rest() { @motion.turn_over() }
  }
}

task animate {
  run while @grip is none and not @motion.is_at_rest()

  var last_frame = await Window.next_frame()
  loop {
    now = await Window.next_frame()

    // A hidden tab gets no frames, and the spring can't take a long step.
    @motion.advance(min(now - last_frame, 50.0) / 1000.0)
    if prefers_stillness() { @motion.finish() }
    last_frame = now
  }
}

pub fn turn_over() {
  @is_spinning = false
  @motion.turn_over()
}

pub fn start_spinning() {
  @is_spinning = true
  @motion.turn_over()
}

// A card that someone has turned over by hand is left that way, so it can be tuned from that side.
pub fn stop_spinning() {
  if @is_spinning { set_upright() }
}

pub fn set_upright() {
  @is_spinning = false
  @motion.turn_upright()
}

fn from_middle(event: PointerEvent) -> Point {
  Point { x: event.x - event.width / 2.0, y: event.y - event.height / 2.0 }
}

pub fn grab(event: PointerEvent) {
  if event.button != 0 or @grip is not none { return }
  at = from_middle(event)
  @grip = Grip { pointer: event.id, start: at, last: at, start_angle: @motion.angle }
  @is_spinning = false
}

pub fn drag(event: PointerEvent) {
  held = copy (@grip else return)
  if event.id != held.pointer { return }
  at = from_middle(event)
  @motion.drag(held.last, at)
  @grip = Grip {
    ..held,
    last: at,
    has_moved: held.has_moved or at.distance(held.start) > click_slack,
  }
}

pub fn release(event: PointerEvent) {
  held = end_grip(event) else return
  if held.has_moved { @motion.release(held.start_angle) } else { @motion.turn_over() }
}

// The browser has taken the gesture for scrolling, so the card goes back to where it was.
pub fn cancel(event: PointerEvent) { _ = end_grip(event) }

fn end_grip(event: PointerEvent) -> Grip? {
  if @grip?.pointer == event.id { @grip.take() } else { none }
}
