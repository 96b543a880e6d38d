// Reads the stroke letters in alphabet.txt. That happens at build time, so a mistake there stops
// the build.
import ../rules/words { Letter }
import ./geometry { Point, Stroke }

// One way to write a letter, such as a capital A or a two-storey a. It's centered on the origin.
pub data Form { letter: Letter, name: Text, strokes: List<Stroke> }

const listing: Str = embed "alphabet.txt"

pub const forms: List<Form> =
  listing.lines().filter(line => not line.is_blank() and not line.starts_with("#")).map(parse_form)

// A letter's forms, with the plainest first.
pub fn forms_of(letter: Letter) -> List<Form> { forms.filter(form => form.letter == letter) }

// The position in `forms` of the one that alphabet.txt lists under this letter and name.
pub fn find(letter: Str, name: Str) -> Size {
  forms.find_where(form => form.letter.name == letter and form.name == name)
    else panic("the alphabet has no such form")
}

const half_letter_height = 50.0
const steps_per_curve = 16

fn parse_form(line: Str) -> Form {
  parts = line.split('M').list()
  [letter, name] = parts[0].words().list() else panic("a form has a letter and a name")
  Form {
    letter: Letter.from_name(letter) else panic("a form's letter is from a to z"),
    name,
    strokes: geometry.center(parts[1..].map(parse_stroke)),
  }
}

// Reads the part of a path that follows an M, such as "0 0 L0 66 C0 116 50 108 60 58".
pub fn parse_stroke(path: Str) -> Stroke {
  commands = path.replace("C", "L")
  var line = List<Point>()
  for command in commands.split('L') {
    match parse_points(command) {
      [point] => line.push(point)
      [first, second, end] => line.append(curve(line[line.size - 1], first, second, end))
      else => panic("a line has one point, and a curve has three")
    }
  }

  Stroke.along(line)
}

fn parse_points(text: Str) -> List<Point> {
  numbers = text.words().list().map(word => word.to_float() else panic("a path has only numbers"))
  List.filled_by(numbers.size / 2, i => Point {
    x: numbers[2 * i],
    y: numbers[2 * i + 1] - half_letter_height,
  })
}

// Points along a cubic Bézier curve, apart from its start.
fn curve(start: Point, first: Point, second: Point, end: Point) -> List<Point> {
  List.filled_by(steps_per_curve, step => {
    share = F64(step + 1) / F64(steps_per_curve)
    (a, b, c) = (start.toward(first, share), first.toward(second, share), second.toward(end, share))
    a.toward(b, share).toward(b.toward(c, share), share)
  })
}
