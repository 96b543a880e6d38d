// Points and pen strokes. The origin is the middle of a small letter, so a half turn just negates a
// point. As in SVG, y grows downward.

pub data Point { x: F64, y: F64 }

pub fn Point.plus(self, other: Point) -> Point { Point { x: @x + other.x, y: @y + other.y } }
pub fn Point.minus(self, other: Point) -> Point { Point { x: @x - other.x, y: @y - other.y } }
pub fn Point.times(self, factor: F64) -> Point { Point { x: @x * factor, y: @y * factor } }
pub fn Point.turned(self) -> Point { Point { x: -@x, y: -@y } }

pub fn Point.toward(self, other: Point, share: F64) -> Point {
  Point { x: @x + (other.x - @x) * share, y: @y + (other.y - @y) * share }
}

pub fn Point.distance_squared(self, other: Point) -> F64 {
  (@x - other.x) * (@x - other.x) + (@y - other.y) * (@y - other.y)
}

pub fn Point.distance(self, other: Point) -> F64 { @distance_squared(other).sqrt() }

// Every stroke has the same number of points, so any two can be compared or blended point by point.
pub const points_per_stroke = 16

// A line that the pen draws without lifting. Its weight is 1 at the pen's full width.
pub data Stroke { points: List<Point>, weight: F64 = 1.0 }

// Spreads a stroke's points evenly along a line, which can have any number of its own.
pub fn Stroke.along(line: [Point]) -> Stroke {
  require line.size >= 2

  spacing = length_of(line) / F64(points_per_stroke - 1)
  var points = List<Point>(), segment = 0, covered = 0.0
  for i in 0..points_per_stroke {
    wanted = spacing * F64(i)
    while segment < line.size - 2 and covered + segment_length(line, segment) < wanted {
      covered += segment_length(line, segment)
      segment += 1
    }

    share = (wanted - covered) / segment_length(line, segment)
    points.push(line[segment].toward(line[segment + 1], share))
  }

  Stroke { points }
}

fn segment_length(line: [Point], segment: Int) -> F64 { line[segment].distance(line[segment + 1]) }

fn length_of(line: [Point]) -> F64 {
  var length = 0.0
  for segment in 0..line.size - 1 { length += segment_length(line, segment) }
  length
}

pub fn Stroke.length(self) -> F64 { length_of(@points) }

pub fn total_length(strokes: [Stroke]) -> F64 {
  var length = 0.0
  for stroke in strokes { length += stroke.length() }
  length
}

// The dot of an i or a j is a very short stroke.
pub fn Stroke.is_dot(self) -> Bool { @length() < 5.0 }

pub fn Stroke.reversed(self) -> Stroke { Stroke { ..self, points: @points.reversed() } }

// A half turn puts every point opposite where it was. A mirror would only negate one coordinate.
pub fn turn(strokes: [Stroke]) -> List<Stroke> {
  claim result.size == strokes.size
  claim every i, stroke in strokes {
    identical(result[i].weight, stroke.weight)
      and result[i].points.size == stroke.points.size
      and every j, point in stroke.points {
        identical(result[i].points[j], Point { x: -point.x, y: -point.y })
      }
  }

  move_points(strokes, point => point.turned())
}

pub proof fn two_turns_change_nothing(strokes: [Stroke]) {
  claim identical(turn(turn(strokes))[..], strokes)
}

// Whether `after` is `before`, with every point this far to the right and nothing else changed.
pub spec fn is_slid(before: [Stroke], after: [Stroke], distance: F64) -> Bool {
  after.size == before.size and every i, stroke in before {
    identical(after[i].weight, stroke.weight)
      and after[i].points.size == stroke.points.size
      and every j, point in stroke.points {
        identical(after[i].points[j], Point { x: point.x + distance, y: point.y })
      }
  }
}

pub fn shift(strokes: [Stroke], distance: F64) -> List<Stroke> {
  claim is_slid(strokes, result, distance)

  move_points(strokes, point => Point { ..point, x: point.x + distance })
}

pub fn move_points(strokes: [Stroke], move: fn(Point) -> Point) -> List<Stroke> {
  strokes.map(stroke => Stroke { weight: stroke.weight, points: stroke.points.map(move) })
}

// How far some strokes reach to each side.
pub data Span { left: F64, right: F64 }

pub fn Span.of(strokes: [Stroke]) -> Span { Span.between(strokes, -F64.infinity(), F64.infinity()) }

// Proofs about rounding need a limit on the numbers. A whole card is only 700 wide.
pub spec fn is_modest_across(strokes: [Stroke]) -> Bool {
  every stroke in strokes {
    every point in stroke.points { -1e6 <= point.x <= 1e6 }
  }
}

spec fn Span.covers(self, points: [Point], top: F64, bottom: F64) -> Bool {
  every point in points {
    if top <= point.y <= bottom { @left <= point.x <= @right }
  }
}

spec fn Span.fits(self, strokes: [Stroke], top: F64, bottom: F64) -> Bool {
  -1e6 <= @left
    and @right <= 1e6
    and every stroke in strokes { @covers(stroke.points, top, bottom) }
}

// Looks only between two heights. With no ink there, each side is infinitely far behind the other.
pub fn Span.between(strokes: [Stroke], top: F64, bottom: F64) -> Span {
  claim if is_modest_across(strokes) { result.fits(strokes, top, bottom) }

  var span = Span { left: F64.infinity(), right: -F64.infinity() }
  for i, stroke in strokes {
    invariant if is_modest_across(strokes) { span.fits(strokes[..i], top, bottom) }

    for j, point in stroke.points {
      invariant if is_modest_across(strokes) {
        span.fits(strokes[..i], top, bottom) and span.covers(stroke.points[..j], top, bottom)
      }

      if not (top <= point.y <= bottom) { continue }
      span.left = min(span.left, point.x)
      span.right = max(span.right, point.x)
    }
  }

  span
}

pub fn Span.width(self) -> F64 { @right - @left }
pub fn Span.middle(self) -> F64 { (@left + @right) / 2.0 }

pub fn center(strokes: [Stroke]) -> List<Stroke> {
  claim is_slid(strokes, result, -Span.of(strokes).middle())

  shift(strokes, -Span.of(strokes).middle())
}
