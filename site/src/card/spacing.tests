import ../shapes/helpers { form, look_the_same }

test "shapes go from left to right, a gap apart, around the origin" {
  line = set_in_line([form("i", "capital"), form("h", "capital")])
  expect line.map(stroke => stroke.points[0].x) == [-46.5, -13.5, 46.5, -13.5]
}

test "the hook of an f overhangs a short letter, but not a tall one" {
  f = form("f", "long")
  expect clearance(f, form("i", "capital")) < clearance(f, form("l", "small"))
}

test "a line is spaced the same from either end" {
  shapes: List<List<Stroke>> = [form("f", "long"), form("i", "small"), form("j", "small")]
  from_the_other_end = shapes.reversed().map(shape => geometry.turn(shape))
  expect look_the_same(geometry.turn(set_in_line(shapes)), set_in_line(from_the_other_end))
}
