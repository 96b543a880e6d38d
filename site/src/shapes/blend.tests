import ./geometry { Span }
import ./helpers { any_form, form, look_the_same }

test "the ends of the slider are the two letters themselves" (first: u8, second: u8) {
  (a, b) = (any_form(first), any_form(second))
  fit = Fit.of(a, b)
  expect look_the_same(blend(fit, 0), geometry.center(a))
  expect look_the_same(geometry.turn(blend(fit, 100)), geometry.center(b))
}

test "neither reading is favored" (lean: Lean) {
  (a, v) = (form("a", "capital"), form("v", "script"))
  expect look_the_same(geometry.turn(blend(Fit.of(a, v), lean)), blend(Fit.of(v, a), 100 - lean))
}

test "the crossbar of an A thins as the shape leans toward V" {
  fit = Fit.of(form("a", "capital"), form("v", "small"))
  expect blend(fit, 0).map(stroke => stroke.weight) == [1.0, 1.0, 1.0]
  expect blend(fit, 75).map(stroke => stroke.weight) == [1.0, 1.0, 0.125]
  expect blend(fit, 100).map(stroke => stroke.weight) == [1.0, 1.0]
}

test "a shape's width doesn't jump as its slider moves" (first: u8, second: u8, lean: Lean) {
  fit = Fit.of(any_form(first), any_form(second))
  next = min(lean + 1, 100)
  expect (Span.of(blend(fit, lean)).width() - Span.of(blend(fit, next)).width()).abs() < 5.0
}
