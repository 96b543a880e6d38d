// How the card turns. It's pulled by a spring toward a whole number of half turns, unless someone
// is holding it.
import ../shapes/geometry { Point }
import ./drawing { height, width }

// Angles are in degrees, clockwise.
pub type Spin { pub readonly angle: F64 = 0.0, speed: F64 = 0.0, half_turns: Int = 0 }

pub fn Spin.new() -> Spin { Spin {} }

fn Spin.goal(self) -> F64 { 180.0 * F64(@half_turns) }

fn half_turns_in(angle: F64) -> Int {
  (angle / 180.0).round().to_int() else panic("angles are finite")
}

pub fn Spin.is_at_rest(self) -> Bool { @angle == @goal() }

// Whether the card is nearer to upside down than to upright.
pub fn Spin.is_turned(self) -> Bool { half_turns_in(@angle) % 2 != 0 }

pub fn Spin.turn_over(edit self) { @half_turns += 1 }

// Goes the short way round.
pub fn Spin.turn_upright(edit self) { @half_turns = 2 * half_turns_in(@angle / 2.0) }

pub fn Spin.finish(edit self) { (@angle, @speed) = (@goal(), 0.0) }

const stiffness = 42.0
const damping = 10.5

pub fn Spin.advance(edit self, seconds: F64) {
  @speed += (stiffness * (@goal() - @angle) - damping * @speed) * seconds
  @angle += @speed * seconds
  if (@goal() - @angle).abs() < 0.1 and @speed.abs() < 2.0 { @finish() }
}

// Close to the middle, a tiny movement would sweep a huge angle, so the lever is at least this
// long.
const shortest_lever = 60.0

// A drag that ends this far past a resting place carries on to the next.
const tipping_angle = 20.0

// Follows a pointer between two places, which are in pixels from the middle of the card.
pub fn Spin.drag(edit self, from: Point, to: Point) {
  lever_squared = max(from.x * to.x + from.y * to.y, shortest_lever * shortest_lever)
  @angle += (from.x * to.y - from.y * to.x).atan2(lever_squared).to_degrees()
  @speed = 0.0
}

// Chooses where to come to rest, after a drag that began at the angle `start`.
pub fn Spin.release(edit self, start: F64) {
  @half_turns = half_turns_in(@angle + (90.0 - tipping_angle) * (@angle - start).sign())
}

// The card shrinks as it turns on end, so as to stay within the height that it's given.
pub fn Spin.scale_while_turning(self, max_height: F64) -> F64 {
  radians = @angle.to_radians()
  min(1.0, max_height / (width * radians.sin().abs() + height * radians.cos().abs()))
}
