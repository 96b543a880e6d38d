import ./helpers { entries }

const promised_listing: Str = embed "promised_forms.txt"

test "every letter has at least two forms" {
  for letter in Letter.all { expect forms_of(letter).size >= 2 }
}

test "every form stays between the ascender and the descender" {
  for form in forms {
    for stroke in form.strokes {
      expect stroke.points.all(point => point.x.abs() <= 50.0 and point.y.abs() <= 102.0)
    }
  }
}

test "a form is centered on the middle of a small letter" {
  form = parse_form("l capital M0 0 L0 100 M0 100 L52 100")
  expect form.letter == :l and form.name == "capital" and form.strokes.size == 2
  expect form.strokes[0].points[0].distance(Point { x: -26, y: -50 }) < 0.001
  expect form.strokes[1].points[15].distance(Point { x: 26, y: 50 }) < 0.001
}

test "a curve bends toward its control points" {
  arch = parse_stroke("0 50 C0 -30 80 -30 80 50")
  middle = arch.points[7].toward(arch.points[8], 0.5)
  expect middle.distance(Point { x: 40, y: -60 }) < 1.0
}

test "no two forms of a letter have the same name" {
  for position, form in forms { expect find(form.letter.name, form.name) == position }
}

fn promised_forms() -> List<Form> { entries(promised_listing).map(line => parse_form(line)) }
fn title(form: Form) -> Text { "{form.name} {form.letter.name}" }

fn mean_distance(a: Stroke, b: Stroke) -> F64 {
  var total = 0.0
  for i, point in a.points { total += point.distance(b.points[i]) }
  total / F64(a.points.size)
}

// How far a stroke of either form is from the other's nearest, on average. It goes by whole
// strokes, so it tells apart forms that differ only in where the pen lifts.
fn difference(a: Form, b: Form) -> F64 {
  var total = 0.0
  for (own, others) in [(a.strokes, b.strokes), (b.strokes, a.strokes)] {
    for stroke in own {
      var least = F64.infinity()
      for other in others + others.map(it => it.reversed()) {
        least = min(least, mean_distance(stroke, other))
      }

      total += least
    }
  }

  total / F64(a.strokes.size + b.strokes.size)
}

// This is a tenth of a small letter's height.
const largest_touch_up = 10.0

// A touch-up moves a form's own strokes a little, and leaves it more like itself than any other.
fn is_touch_up(now: Form, was: Form, promised: [Form]) -> Bool {
  change = difference(now, was)
  now.strokes.size == was.strokes.size
    and change <= largest_touch_up
    and promised.all(other => title(other) == title(was) or difference(now, other) > change)
}

test "every form that a card can use is still there under its name, with a touch-up at most" {
  promised = promised_forms()
  lost = promised.filter(was => {
    not forms.any(now => title(now) == title(was) and is_touch_up(now, was, promised))
  })

  expect lost.map(title).is_empty()
}

test "the words in a card's corners keep their forms" {
  promised = promised_forms()
  for letter in Letter.all {
    expect promised.first_where(it => it.letter == letter).map(title) == title(forms_of(letter)[0])
  }
}

test "no form passes for a touch-up of another" {
  promised = promised_forms()
  for was in promised {
    expect promised.filter(now => is_touch_up(now, was, promised)).map(title) == [title(was)]
  }
}

test "a moved crossbar is a touch-up, but a lost one or a new letter isn't" {
  promised = promised_forms()
  was = promised.first_where(it => title(it) == "capital a") else panic("it's promised")
  for (strokes, is_allowed) in [
    ("M0 100 L35 0 M35 0 L70 100 M17 52 L53 52", true),
    ("M0 100 L35 0 M35 0 L70 100", false),
    ("M0 100 L35 -50 M35 -50 L70 100 M12 50 L58 50", false),
  ] {
    expect is_touch_up(parse_form("a capital {strokes}"), was, promised) == is_allowed
  }
}
