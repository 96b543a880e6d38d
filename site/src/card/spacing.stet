// Sets shapes side by side on a line.
import ../shapes/geometry { Span, Stroke }

const gap = 33.0

// Ascenders and descenders may overhang a neighbor, so each band of height is spaced separately.
// The bands overlap, and are the same after a half turn.
const bands = [(-200.0, -58.0), (-64.0, 64.0), (58.0, 200.0)]

// Returns all of the shapes' strokes, centered on the origin.
pub fn set_in_line(shapes: [List<Stroke>]) -> List<Stroke> {
  var line = List<Stroke>()
  for shape in shapes { line.append(geometry.shift(shape, clearance(line, shape))) }
  geometry.center(line)
}

// How far to the right a shape has to go to stand clear of the line so far.
fn clearance(line: [Stroke], shape: [Stroke]) -> F64 {
  if line.is_empty() { return 0.0 }
  var distance = -F64.infinity()
  for (top, bottom) in bands {
    overlap = Span.between(line, top, bottom).right - Span.between(shape, top, bottom).left
    distance = max(distance, overlap + gap)
  }

  distance
}
