// Lays out a card. Nothing here knows which way up the card is being held, so there's only one
// drawing, and the turned view has to be a rotation of it.
import ../rules/design { Design, Pair }
import ../rules/words { Word }
import ../rules/writing { Writing }
import ../shapes/alphabet
import ../shapes/geometry { Point, Span, Stroke }
import ../shapes/plain_hand
import ../shapes/ways
import ./ink { Mark, Trail }
import ./room { Reach, fits, is_modest, scale_to_fit }
import ./spacing
import ./style { Pen, Style }

// The origin is the middle of the card.
pub const width = 700.0
pub const height = 420.0
pub const corner_radius = 22.0
pub const border_inset = 14.0

const room_for_lettering = 560.0
const largest_scale = 1.3
const corner_word_scale = 0.17

// A greeting has a strip of its own, between the lettering and the words in the corners.
const greeting_middle = Point { x: 0, y: -114 }
const room_for_greeting = Reach { across: 305, down: 27 }
const room_between_greetings = Reach { across: 330, down: 82 }
const largest_greeting_scale = 0.235

// There's bare paper between the strips and the lettering's room, and inside the border.
claim -greeting_middle.y - room_for_greeting.down >= room_between_greetings.down + 4.0
claim -greeting_middle.y + room_for_greeting.down <= height / 2.0 - border_inset - 4.0

claim max(room_for_greeting.across, room_between_greetings.across)
  <= width / 2.0 - border_inset - 4.0

const room_between_corner_words = Reach { across: 330, down: 143 }

// A stroke that stays this near the middle of its line is short of the corner words at any scale.
const tallest_letter = 102.0

pub data Card { design: Design, style: Style, writing: Writing = Writing() }

pub data Drawing {
  style: Style,
  lettering: List<Mark>,
  greetings: List<Mark>,
  corner_words: List<Mark>,
}

pub fn Drawing.of(card: Card) -> Drawing {
  claim result.style == card.style
  claim if letter_strokes(card.design) returns line {
    identical(result.lettering, ink.marks(line, card.style.pen, scale: lettering_scale(card, line)))
  }

  line = letter_strokes(card.design)
  Drawing {
    style: card.style,
    lettering: ink.marks(line, card.style.pen, scale: lettering_scale(card, line)),
    greetings: greetings(card.writing, card.style.pen),
    corner_words: if card.style.has_corner_words {
      corner_words(card.design, card.style.pen)
    } else {
      []
    },
  }
}

fn lettering_scale(card: Card, line: [Stroke]) -> F64 {
  claim if card.writing.has_greeting() and is_modest(line) and scale_for(line) > 0.0 {
    fits(line, card.style.pen, result, room_between_greetings)
  }

  // With no greeting it has its usual size, unless that would touch a corner word.
  claim if touches_a_corner_word(card, line, scale_for(line)) returns touches {
    card.writing.has_greeting() or touches or identical(result, scale_for(line))
  }

  (pen, usual) = (card.style.pen, scale_for(line))
  if card.writing.has_greeting() {
    return scale_to_fit(line, pen, room_between_greetings, usual)
  }

  if touches_a_corner_word(card, line, usual) {
    return scale_to_fit(line, pen, room_between_corner_words, usual)
  }

  usual
}

// A hairline can be carried past the height of a tall letter. This asks whether the ink really
// meets, since every other card has to keep the size that it was sent with.
fn touches_a_corner_word(card: Card, line: [Stroke], scale: F64) -> Bool {
  tall = line.filter(stroke => stroke.points.any(point => point.y.abs() > tallest_letter))
  if not card.style.has_corner_words or tall.is_empty() { return false }
  corners = corner_word_trails(card.design, card.style.pen)
  ink.trails(tall, card.style.pen, scale: scale).any(trail => corners.any(it => it.touches(trail)))
}

fn scale_for(line: [Stroke]) -> F64 {
  min(largest_scale, room_for_lettering / Span.of(line).width())
}

pub fn letter_strokes(design: Design) -> List<Stroke> {
  claim identical(result, spacing.set_in_line(shapes(design)))

  spacing.set_in_line(shapes(design))
}

// The first shape is the word's first letter and the partner's last, and each has its own tuning.
fn shapes(design: Design) -> List<List<Stroke>> {
  claim result.size == design.word.size
  claim every i, shape in result {
    pair = Pair { upright: design.word[i], turned: design.partner[result.size - 1 - i] }
    identical(shape, ways.shape(pair, design.tunings[i]))
  }

  pairs = design.pairs()
  List.filled_by(pairs.size, i => ways.shape(pairs[i], design.tunings[i]))
}

// Turned over, each shape is the one at the other end of the design that has the two words the
// other way round, if that's drawn the same way and its slider is as far from the other end.
pub proof fn turns_into_its_partner(design: Design, opposite: Design, position: Size, other: Size) {
  require opposite.word == design.partner and opposite.partner == design.word
  require position + other == design.word.size - 1
  require design.word[position] != design.partner[other]
  require opposite.tunings[other].way == design.tunings[position].way
  require opposite.tunings[other].lean == 100 - design.tunings[position].lean

  claim if shapes(design) returns forward and shapes(opposite) returns backward {
    identical(geometry.turn(forward[position]), backward[other])
  }

  pair = Pair { upright: design.word[position], turned: design.partner[other] }
  ways.turns_into_its_opposite(pair, design.tunings[position])
}

// Each greeting is above the lettering when the card is held its way.
fn greetings(written: Writing, pen: Pen) -> List<Mark> {
  first = plain_hand.write(written.first_greeting)
  second = geometry.turn(plain_hand.write(written.second_greeting))
  greeting(first, pen, greeting_middle) + greeting(second, pen, greeting_middle.turned())
}

fn greeting(line: [Stroke], pen: Pen, middle: Point) -> List<Mark> {
  spec used = scale_to_fit(line, pen, room_for_greeting, largest_greeting_scale)
  claim identical(result, ink.marks(line, pen, scale: used, at: middle))
  claim if is_modest(line) { fits(line, pen, used, room_for_greeting) }

  scale = scale_to_fit(line, pen, room_for_greeting, largest_greeting_scale)
  ink.marks(line, pen, scale: scale, at: middle)
}

fn corner_words(design: Design, pen: Pen) -> List<Mark> {
  corner_word_trails(design, pen).map(Mark.of)
}

// Each word goes in the corner that's at the top left when the lettering reads as that word.
fn corner_word_trails(design: Design, pen: Pen) -> List<Trail> {
  corner = Point { x: 40.0 - width / 2.0, y: 46.0 - height / 2.0 }
  word = ink.trails(plain_word(design.word), pen, scale: corner_word_scale, at: corner)
  turned = geometry.turn(plain_word(design.partner))
  word + ink.trails(turned, pen, scale: corner_word_scale, at: corner.turned())
}

// A word in ordinary small letters, which starts at the origin.
fn plain_word(word: Word) -> List<Stroke> {
  line = spacing.set_in_line(word.map(letter => alphabet.forms_of(letter)[0].strokes))
  geometry.shift(line, -Span.of(line).left)
}
