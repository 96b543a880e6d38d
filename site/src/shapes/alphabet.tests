test "every letter has at least two forms" {
  for letter in Letter.all { expect forms_of(letter).size >= 2 }
}

test "every form stays between the ascender and the descender" {
  for form in forms {
    for stroke in form.strokes {
      expect stroke.points.all(point => point.x.abs() <= 50.0 and point.y.abs() <= 102.0)
    }
  }
}

test "a form is centered on the middle of a small letter" {
  form = parse_form("l capital M0 0 L0 100 M0 100 L52 100")
  expect form.letter == :l and form.name == "capital" and form.strokes.size == 2
  expect form.strokes[0].points[0].distance(Point { x: -26, y: -50 }) < 0.001
  expect form.strokes[1].points[15].distance(Point { x: 26, y: 50 }) < 0.001
}

test "a curve bends toward its control points" {
  arch = parse_stroke("0 50 C0 -30 80 -30 80 50")
  middle = arch.points[7].toward(arch.points[8], 0.5)
  expect middle.distance(Point { x: 40, y: -60 }) < 1.0
}

test "no two forms of a letter have the same name" {
  for position, form in forms { expect find(form.letter.name, form.name) == position }
}
