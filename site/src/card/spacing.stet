// Sets shapes side by side on a line.
import ../shapes/geometry { Span, Stroke, is_modest_across, is_slid }

const gap = 33.0

// Ascenders and descenders may overhang a neighbor, so each band of height is spaced separately.
// The bands overlap, and are the same after a half turn.
const bands = [(-200.0, -58.0), (-64.0, 64.0), (58.0, 200.0)]

// Returns all of the shapes' strokes, centered on the origin.
pub fn set_in_line(shapes: [List<Stroke>]) -> List<Stroke> {
  claim identical(result, geometry.center(side_by_side(shapes)))

  geometry.center(side_by_side(shapes))
}

spec fn stroke_count(shapes: [List<Stroke>]) -> Int { shapes.sum(shape => shape.size) }

// Whether, at the height of a small letter, all of `shape` is well to the right of all of `line`.
spec fn stands_clear(line: [Stroke], shape: [Stroke]) -> Bool {
  every earlier in line {
    every a in earlier.points {
      every later in shape {
        every b in later.points {
          if -50.0 <= a.y <= 50.0 and -50.0 <= b.y <= 50.0 { b.x >= a.x + 30.0 }
        }
      }
    }
  }
}

fn side_by_side(shapes: [List<Stroke>]) -> List<Stroke> {
  // The line has each shape's strokes in turn, moved only sideways, and nothing else.
  claim result.size == stroke_count(shapes)
  claim every i, shape in shapes {
    start = stroke_count(shapes[..i])
    is_slid(shape, result[start..start + shape.size], clearance(result[..start], shape))
  }

  // No shape lands on an earlier one, or to the left of it.
  claim every i, shape in shapes {
    start = stroke_count(shapes[..i])
    if is_modest_across(result[..start]) and is_modest_across(shape) {
      stands_clear(result[..start], result[start..start + shape.size])
    }
  }

  var line = List<Stroke>()
  for shape in shapes { line.append(geometry.shift(shape, clearance(line, shape))) }
  line
}

// How far to the right a shape has to go to stand clear of the line so far.
fn clearance(line: [Stroke], shape: [Stroke]) -> F64 {
  claim if is_modest_across(line) and is_modest_across(shape) {
    stands_clear(line, geometry.shift(shape, result))
  }

  if line.is_empty() { return 0.0 }
  var distance = -F64.infinity()
  for i, band in bands {
    // The middle band is the one that has the small letters.
    invariant if is_modest_across(line) and is_modest_across(shape) {
      distance <= 3e6 and (i <= 1 or distance >= overlap(line, shape, bands[1]) + gap)
    }

    distance = max(distance, overlap(line, shape, band) + gap)
  }

  distance
}

fn overlap(line: [Stroke], shape: [Stroke], band: (F64, F64)) -> F64 {
  (top, bottom) = band
  Span.between(line, top, bottom).right - Span.between(shape, top, bottom).left
}
