// Shrinks strokes until their ink fits the room that they're given.
import ../shapes/geometry { Point, Stroke }
import ./style { Pen }

// How far something goes from its middle, to either side and up or down.
pub data Reach { across: F64, down: F64 }

// Proofs about rounding need a limit on the numbers. The longest line is under 6,000 wide.
pub spec fn is_modest(strokes: [Stroke]) -> Bool {
  every stroke in strokes {
    every point in stroke.points { -1e6 <= point.x <= 1e6 and -1e6 <= point.y <= 1e6 }
  }
}

// Whether the ink stays in the room, give or take a rounding error. This allows for the pen's
// slant, and for the whole length of its nib in every direction.
pub spec fn fits(strokes: [Stroke], pen: Pen, scale: F64, room: Reach) -> Bool {
  every stroke in strokes {
    every point in stroke.points { point_fits(point, pen, scale, room) }
  }
}

spec fn point_fits(point: Point, pen: Pen, scale: F64, room: Reach) -> Bool {
  ((point.x - pen.slant * point.y).abs() + pen.width / 2.0) * scale <= room.across + 0.001
    and (point.y.abs() + pen.width / 2.0) * scale <= room.down + 0.001
}

pub fn scale_to_fit(strokes: [Stroke], pen: Pen, room: Reach, largest: F64) -> F64 {
  spec is_sound = is_modest(strokes)
    and 1.0 <= room.across <= 1000.0
    and 1.0 <= room.down <= 1000.0
    and 0.0 < largest <= 10.0
  claim if is_sound { 0.0 < result <= largest and fits(strokes, pen, result, room) }

  reach = Reach.of_middle_lines(strokes, pen)
  nib = pen.width / 2.0
  scale = min(largest, min(room.across / (reach.across + nib), room.down / (reach.down + nib)))
  prove 1.0 <= nib <= 100.0
  prove if is_sound {
    0.0 < scale <= room.across / (reach.across + nib) and scale <= room.down / (reach.down + nib)
  }

  prove every stroke in strokes {
    every point in stroke.points {
      if is_sound { point_fits(point, pen, scale, room) }
    }
  } by {
    stays_within((point.x - pen.slant * point.y).abs(), reach.across, nib, scale, room.across)
    stays_within(point.y.abs(), reach.down, nib, scale, room.down)
  }

  scale
}

proof fn stays_within(distance: F64, furthest: F64, nib: F64, scale: F64, room: F64) {
  spec is_in_range =
    0.0 <= distance <= furthest <= 2e6 and 1.0 <= nib <= 100.0 and 1.0 <= room <= 1000.0
  claim if is_in_range and 0.0 < scale <= room / (furthest + nib) {
    (distance + nib) * scale <= room + 0.001
  }
}

spec fn Reach.covers(self, points: [Point], pen: Pen) -> Bool {
  every point in points {
    (point.x - pen.slant * point.y).abs() <= @across and point.y.abs() <= @down
  }
}

spec fn Reach.covers_all(self, strokes: [Stroke], pen: Pen) -> Bool {
  0.0 <= @across <= 2e6
    and 0.0 <= @down <= 2e6
    and every stroke in strokes { @covers(stroke.points, pen) }
}

// How far the middle of the nib goes.
fn Reach.of_middle_lines(strokes: [Stroke], pen: Pen) -> Reach {
  claim if is_modest(strokes) { result.covers_all(strokes, pen) }

  var reach = Reach { across: 0, down: 0 }
  for i, stroke in strokes {
    invariant if is_modest(strokes) { reach.covers_all(strokes[..i], pen) }

    for j, point in stroke.points {
      invariant if is_modest(strokes) {
        reach.covers_all(strokes[..i], pen) and reach.covers(stroke.points[..j], pen)
      }

      reach.across = max(reach.across, (point.x - pen.slant * point.y).abs())
      reach.down = max(reach.down, point.y.abs())
    }
  }

  reach
}
