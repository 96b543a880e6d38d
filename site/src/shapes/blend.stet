// Draws the shape that lies between the two letters of a fit.
import ../rules/design { Lean }
import ./fit { Fit, SharedStroke }
import ./geometry { Point, Stroke, points_per_stroke }

// People read mostly by the tops of letters. So the top of a shape favors the upright letter by
// this much, and the bottom favors the turned one, whose top is there.
const top_bias = 0.22

// A point of a shared stroke: where one letter has it, and where the blend has put it.
data Pin { home: Point, now: Point }

// At a lean of 0 this is exactly the upright form, and at 100 it's exactly the turned one.
pub fn blend(fit: Fit, lean: Lean) -> List<Stroke> {
  share = F64(lean) / 100.0
  var strokes = List<Stroke>(), upright_pins = List<Pin>(), turned_pins = List<Pin>()
  for shared in fit.shared {
    stroke = blend_stroke(shared, share)
    for i, now in stroke.points {
      upright_pins.push(Pin { home: shared.upright.points[i], now })
      turned_pins.push(Pin { home: shared.turned.points[i], now })
    }

    strokes.push(stroke)
  }

  for stroke in fit.upright_only { strokes.push(hairline(stroke, upright_pins, 1.0 - share)) }
  for stroke in fit.turned_only { strokes.push(hairline(stroke, turned_pins, share)) }
  strokes.retain(stroke => stroke.weight > 0.0)
  geometry.center(strokes)
}

fn blend_stroke(shared: SharedStroke, share: F64) -> Stroke {
  // The bias fades out toward both ends of the slider.
  bias = top_bias * 4.0 * share * (1.0 - share)
  points = List.filled_by(points_per_stroke, i => {
    (from, to) = (shared.upright.points[i], shared.turned.points[i])
    depth = ((from.y + to.y) / 100.0).clamp(-1.0, 1.0)
    from.toward(to, share + bias * depth)
  })

  Stroke { points }
}

// Draws a stroke that only one letter has, where `presence` is that letter's share of the shape.
// Its ends follow the shared strokes, so that it stays attached to them.
fn hairline(stroke: Stroke, pins: [Pin], presence: F64) -> Stroke {
  last = points_per_stroke - 1
  (start_drift, end_drift) = (drift(stroke.points[0], pins), drift(stroke.points[last], pins))

  // It also shrinks into the shape as it fades, so the letters beside it close up smoothly.
  root = nearest_pin(stroke, pins).now
  size = min(1.0, presence * 3.0)
  points = List.filled_by(points_per_stroke, i => {
    carried = stroke.points[i].plus(start_drift.toward(end_drift, F64(i) / F64(last)))
    root.toward(carried, size)
  })

  // A dot as thin as a hairline would be invisible.
  weight = if stroke.is_dot() { presence.sqrt() } else { presence * presence.sqrt() }
  Stroke { points, weight }
}

// How far the shared strokes have moved near a point. The closest pins count for far the most.
fn drift(point: Point, pins: [Pin]) -> Point {
  var total = Point { x: 0, y: 0 }, total_pull = 0.0
  for pin in pins {
    remoteness = point.distance_squared(pin.home) + 20.0
    pull = 1.0 / (remoteness * remoteness)
    total = total.plus(pin.now.minus(pin.home).times(pull))
    total_pull += pull
  }

  total.times(1.0 / total_pull)
}

fn nearest_pin(stroke: Stroke, pins: [Pin]) -> Pin {
  middle = stroke.points[points_per_stroke / 2]
  pins.min_by(pin => pin.home.distance_squared(middle)) else panic("a fit shares a stroke")
}
