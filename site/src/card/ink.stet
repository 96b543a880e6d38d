// Turns strokes into SVG paths that look as if a pen had drawn them.
//
// SVG's own pen is round. To get a flat nib, the paths are stretched across the nib's direction,
// and drawn in a group whose transform squeezes them back, along with the round pen.
import ../shapes/geometry { Point, Stroke }
import ./style { Pen, nib_angle }

pub data Mark { path: Text, width: F64 }

// The transform of the group that a pen's marks are drawn in.
pub fn nib_transform(pen: Pen) -> Text { "rotate({nib_angle}) scale(1 {pen.flatness})" }

pub fn marks(strokes: [Stroke], pen: Pen, scale: F64 = 1.0, at: Point = origin) -> List<Mark> {
  trails(strokes, pen, scale: scale, at: at).map(Mark.of)
}

pub fn Mark.of(trail: Trail) -> Mark {
  Mark { path: smooth_path(trail.points), width: trail.width.round_to(3) }
}

// A stroke that has been placed and stretched, so that its pen is round.
pub data Trail { points: List<Point>, width: F64 }

pub fn trails(strokes: [Stroke], pen: Pen, scale: F64 = 1.0, at: Point = origin) -> List<Trail> {
  (sin, cos) = (nib_angle.to_radians().sin(), nib_angle.to_radians().cos())
  placed = geometry.move_points(strokes, point => {
    on_paper = Point { x: point.x - pen.slant * point.y, y: point.y }.times(scale).plus(at)
    Point {
      x: on_paper.x * cos + on_paper.y * sin,
      y: (on_paper.y * cos - on_paper.x * sin) / pen.flatness,
    }
  })

  placed.map(stroke => Trail { points: stroke.points, width: pen.width * stroke.weight * scale })
}

// Two trails with no more paper than this between them look joined.
const hair = 0.5

pub fn Trail.touches(self, other: Trail) -> Bool {
  limit = (@width + other.width) / 2.0 + hair
  @points.any(point => other.passes_within(limit, point))
    or other.points.any(point => @passes_within(limit, point))
}

fn Trail.passes_within(self, distance: F64, point: Point) -> Bool {
  for i in 1..@points.size {
    (from, to) = (@points[i - 1], @points[i])
    along = (point.x - from.x) * (to.x - from.x) + (point.y - from.y) * (to.y - from.y)
    share = (along / max(from.distance_squared(to), 1e-9)).clamp(0.0, 1.0)
    if from.toward(to, share).distance(point) <= distance { return true }
  }

  false
}

const origin = Point { x: 0, y: 0 }

// Each inner point steers a curve between the midpoints on either side of it.
fn smooth_path(points: [Point]) -> Text {
  last = points.size - 1
  var path = "M{coordinates(points[0])}"
  for i in 1..last {
    end = if i + 1 == last { points[last] } else { points[i].toward(points[i + 1], 0.5) }
    path.add("Q{coordinates(points[i])} {coordinates(end)}")
  }

  path
}

fn coordinates(point: Point) -> Text { "{point.x.to_fixed(1)} {point.y.to_fixed(1)}" }
