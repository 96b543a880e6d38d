import ./alphabet
import ./geometry { Stroke }

pub fn form(letter: Str, name: Str) -> List<Stroke> {
  alphabet.forms[alphabet.find(letter, name)].strokes
}

pub fn any_form(number: u8) -> List<Stroke> {
  alphabet.forms[Int(number) % alphabet.forms.size].strokes
}

// The lines of a record, without its comments.
pub fn entries(record: Str) -> List<Text> {
  record.lines()
    .filter(line => not line.is_blank() and not line.starts_with("#"))
    .map(line => "{line}")
}

// Whether two drawings have the same strokes, in any order and in either direction.
pub fn look_the_same(a: [Stroke], b: [Stroke]) -> Bool {
  a.size == b.size
    and a.all(stroke => has_stroke(b, stroke))
    and b.all(stroke => has_stroke(a, stroke))
}

fn has_stroke(strokes: [Stroke], wanted: Stroke) -> Bool {
  strokes.any(stroke => coincide(stroke, wanted) or coincide(stroke.reversed(), wanted))
}

fn coincide(a: Stroke, b: Stroke) -> Bool {
  for i, point in a.points {
    if point.distance(b.points[i]) > 0.001 { return false }
  }

  a.weight.is_near(b.weight, 0.001)
}
