// Writes a line of ordinary text in strokes. plain_hand.txt is read at build time.
import ./alphabet
import ./geometry { Point, Span, Stroke }

const listing: Str = embed "plain_hand.txt"

// Each character's strokes, with their left edge at the origin.
const characters: Map<u8, List<Stroke>> = Map.of(
  listing.lines().filter(line => not line.is_blank() and not line.starts_with("#")),
  line => (line[0], parse_character(line[1..])),
)

fn parse_character(path: Str) -> List<Stroke> {
  strokes = path.split('M').list()[1..].map(alphabet.parse_stroke)
  left = Span.of(strokes).left

  // Short numbers keep the page's download small.
  geometry.move_points(strokes, it => Point { x: (it.x - left).round_to(1), y: it.y.round_to(1) })
}

// These are measured from the middle of the pen, which is up to 24 wide.
const letter_gap = 31.0
const word_gap = 52.0

// The line is centered on the origin, which is at half the height of a small letter.
pub fn write(text: Str) -> List<Stroke> {
  var line = List<Stroke>(), left = 0.0
  for character in text.bytes {
    if character == ' ' {
      left += word_gap
      continue
    }

    strokes = characters.get(character) else panic("writing has only what the pen can draw")
    line.append(geometry.shift(strokes, left))
    left += Span.of(strokes).right + letter_gap
  }

  geometry.center(line)
}
