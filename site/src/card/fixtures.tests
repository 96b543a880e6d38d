import ../rules/writing { Field, Writing }
import ../shapes/geometry { Point }
import ./ink { Mark }
import ./style { Pen }

pub fn writing_of(first: Str, second: Str, message: Str = "") -> Writing {
  var made = Writing()
  for i, typed in [first, second, message] {
    made.set(Field.all[i], typed) catch _ { panic("the writing has no mistake") }
  }

  made
}

const drawable = "ABCDEFGHIJKLMNOPQRSTUVWXYZabcdefghijklmnopqrstuvwxyz0123456789.,!?'&-      "

// Turns generated numbers into at most `limit` characters that the pen can draw.
pub fn text_from(picks: [u8], limit: Size) -> Text {
  picks[..min(picks.size, limit)]
    .map(pick => "{Char(drawable[Int(pick) % drawable.size])}")
    .join("")
}

// Turns generated numbers into a message that fits, and has no line long enough to wrap.
pub fn message_from(lines: [List<u8>]) -> Text {
  lines[..min(lines.size, 6)].map(picks => text_from(picks, 36)).join("\n")
}

pub fn writing_from(first: [u8], second: [u8], lines: [List<u8>]) -> Writing {
  writing_of(text_from(first, 30), text_from(second, 30), message: message_from(lines))
}

// The points that steer a mark's path, which stays among them.
fn knots(mark: Mark) -> List<Point> {
  numbers =
    mark.path[1..].replace("Q", " ").words().list().map(it => it.to_float() else panic("a number"))
  List.filled_by(numbers.size / 2, i => Point { x: numbers[2 * i], y: numbers[2 * i + 1] })
}

// Points all along a mark's path.
pub fn points_along(mark: Mark) -> List<Point> {
  steering = knots(mark)
  var points = [steering[0]].list()
  for i in 1..steering.size by 2 {
    (from, by_way_of, to) = (steering[i - 1], steering[i], steering[i + 1])
    for share in [0.25, 0.5, 0.75, 1.0] {
      points.push(from.toward(by_way_of, share).toward(by_way_of.toward(to, share), share))
    }
  }

  points
}

pub data Bounds { left: F64, right: F64, top: F64, bottom: F64 }

// A box around all the ink of some marks, worked out from their paths as a browser would draw them.
pub fn bounds(marks: [Mark], pen: Pen) -> Bounds {
  (sin, cos) = (35.0.to_radians().sin(), 35.0.to_radians().cos())
  far = F64.infinity()
  var box = Bounds { left: far, right: -far, top: far, bottom: -far }
  for mark in marks {
    nib_x = mark.width / 2.0 * cos.hypot(sin * pen.flatness)
    nib_y = mark.width / 2.0 * sin.hypot(cos * pen.flatness)
    for knot in knots(mark) {
      x = knot.x * cos + knot.y * pen.flatness * sin
      y = knot.y * pen.flatness * cos - knot.x * sin
      box = Bounds {
        left: min(box.left, x - nib_x),
        right: max(box.right, x + nib_x),
        top: min(box.top, y - nib_y),
        bottom: max(box.bottom, y + nib_y),
      }
    }
  }

  box
}
