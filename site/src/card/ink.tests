import ../shapes/alphabet

test "a path starts and ends where its stroke does" {
  points = [(0, 0), (10, 0), (20, 10), (20, 30)].map(((x, y)) => Point { x: F64(x), y: F64(y) })
  expect smooth_path(points) == "M0.0 0.0Q10.0 0.0 15.0 5.0Q20.0 10.0 20.0 30.0"
}

test "the nib's transform puts a mark back where its stroke was" {
  // The quill slants this point to (112, -100). Then it's doubled, and moved to (229, -193).
  stroke = Stroke { points: List.filled(3, Point { x: 100, y: -100 }), weight: 0.5 }
  mark = marks([stroke], :quill, scale: 2.0, at: Point { x: 5, y: 7 })[0]
  expect mark.width == 22.0
  expect nib_transform(:quill) == "rotate(-35) scale(1 0.34)"

  // Squeezed by 0.34 and rotated by -35°, (298.3, -78.7) is (229, -193).
  expect mark.path.starts_with("M298.3 -78.7Q")
}

// Where a point of a path ends up, once the nib's transform has been applied to it.
fn on_paper(x: Str, y: Str, pen: Pen) -> Point {
  along = x.to_float() else panic("not a number")
  across = pen.flatness * (y.to_float() else panic("not a number"))
  (sin, cos) = (35.0.to_radians().sin(), 35.0.to_radians().cos())
  Point { x: along * cos + across * sin, y: across * cos - along * sin }
}

test "every stroke of a long line gets its own mark, steered by its own points" {
  pen = each(Pen.quill, :brush, :marker)
  strokes = alphabet.forms.flat_map(form => form.strokes)
  inked = marks(strokes, pen, scale: 0.5)
  expect inked.size == strokes.size > 100
  for i, stroke in strokes {
    curves = inked[i].path.split('Q').list()[1..].list()
    expect curves.size == stroke.points.size - 2 and inked[i].width == pen.width / 2.0
    for j, curve in curves {
      [x, y, _, _] = curve.words().list() else panic("a curve has two points")
      point = stroke.points[j + 1]
      slanted = Point { x: point.x - pen.slant * point.y, y: point.y }
      expect on_paper(x, y, pen).distance(slanted.times(0.5)) < 0.1
    }
  }
}
