// Shrinks strokes until their ink fits the room that they're given.
import ../shapes/geometry { Stroke }
import ./style { Pen }

// How far something goes from its middle, to either side and up or down.
pub data Reach { across: F64, down: F64 }

// This allows for the pen's slant, and for the whole length of its nib in every direction.
pub fn Reach.of(strokes: [Stroke], pen: Pen) -> Reach {
  var across = 0.0, down = 0.0
  for stroke in strokes {
    for point in stroke.points {
      across = max(across, (point.x - pen.slant * point.y).abs())
      down = max(down, point.y.abs())
    }
  }

  Reach { across: across + pen.width / 2.0, down: down + pen.width / 2.0 }
}

pub fn scale_to_fit(strokes: [Stroke], pen: Pen, room: Reach, largest: F64) -> F64 {
  reach = Reach.of(strokes, pen)
  min(largest, min(room.across / reach.across, room.down / reach.down))
}
