import ../rules/design { Tuning }
import ../rules/designs { design_from, design_of, tuned_design }
import ../rules/words { Letter }
import ../shapes/helpers { form, look_the_same }
import ./fixtures { bounds, points_along, text_from, writing_of }

test "dun, turned over, is written unp" {
  line = letter_strokes(design_of("dun", "unp"))
  (d, u, n, p) = (form("d", "small"), form("u", "small"), form("n", "small"), form("p", "small"))
  expect look_the_same(line, spacing.set_in_line([d, u, n]))
  expect look_the_same(geometry.turn(line), spacing.set_in_line([u, n, p]))
}

test "a design, turned over, is the design of its words the other way round" {
  var forward = design_of("home", "away"), backward = design_of("away", "home")
  forward.tune(1, Tuning { way: 2, lean: 30 })
  backward.tune(2, Tuning { way: 2, lean: 70 })
  expect look_the_same(geometry.turn(letter_strokes(forward)), letter_strokes(backward))
  expect not look_the_same(letter_strokes(forward), letter_strokes(design_of("home", "away")))
}

test "any design has finite lettering between the ascender and the descender" (
  word: Word,
  tuning: Tuning,
) {
  design = tuned_design(word, word.sorted_by(letter => Int(letter)), List.filled(word.size, tuning))
  for stroke in letter_strokes(design) {
    expect stroke.points.all(point => point.x.is_finite() and point.y.abs() <= 130.0)
  }
}

// Takes the lettering apart again from the left, and finds each shape with its own tuning.
fn expect_shapes_in_order(design: Design) {
  var rest = letter_strokes(design), last_middle = -F64.infinity()
  for position, upright in design.word {
    turned = design.partner.reversed()[position]
    wanted = ways.shape(Pair { upright, turned }, design.tunings[position])
    found = rest[..wanted.size].list()
    expect look_the_same(geometry.center(found), wanted)
    expect Span.of(found).middle() > last_middle
    last_middle = Span.of(found).middle()
    rest.remove_range(0, wanted.size)
  }

  expect rest.is_empty()
}

test "any lettering is its shapes from left to right" (steps: List<(Pair, Tuning)>) {
  design = design_from(steps) else return
  expect_shapes_in_order(design)
}

test "lettering of every length is its shapes from left to right" {
  length = each(words.min_letters..=words.max_letters)
  var design = design_of("unpredictably".first_bytes(length), "blacksmithery".first_bytes(length))
  for position in 0..length {
    design.tune(position, Tuning { way: position % 3, lean: 9 * position })
  }

  expect_shapes_in_order(design)
}

test "long lettering is shrunk to four fifths of the card, and short lettering isn't blown up" {
  long = letter_strokes(design_of("birthdaycake", "unforgetting"))
  expect (scale_for(long) * Span.of(long).width()).is_near(560.0, 0.001)
  expect scale_for(letter_strokes(design_of("no", "on"))) == 1.3
}

test "the corner words can be left off" {
  design = design_of("no", "ou")
  expect Drawing.of(Card { design, style: Style {} }).corner_words.size == 8
  expect Drawing.of(Card { design, style: Style { has_corner_words: false } }).corner_words
    .is_empty()
}

test "each word is spelled out in the corner that's at the top left when it's read" {
  design = design_of("il", "li")
  corner = Point { x: -310, y: -164 }
  (i, l) = (form("i", "small"), form("l", "small"))
  (word, partner) = (spacing.set_in_line([i, l]), spacing.set_in_line([l, i]))
  upright = ink.marks(geometry.shift(word, 16.5), :marker, scale: corner_word_scale, at: corner)
  turned = geometry.turn(geometry.shift(partner, 16.5))
  expect corner_words(design, :marker)
    == upright + ink.marks(turned, :marker, scale: corner_word_scale, at: Point { x: 310, y: 164 })
}

fn card_with(design: Design, pen: Pen, first: Str, second: Str) -> Card {
  Card { design, style: Style { pen }, writing: writing_of(first, second) }
}

test "each greeting is centered above the lettering when the card is held its way" {
  card = card_with(design_of("home", "away"), :marker, "Welcome", "We missed you")
  (first, second) = (plain_hand.write("Welcome"), geometry.turn(plain_hand.write("We missed you")))
  expect Drawing.of(card).greetings
    == ink.marks(first, :marker, scale: 0.235, at: Point { x: 0, y: -114 })
      + ink.marks(second, :marker, scale: 0.235, at: Point { x: 0, y: 114 })
}

test "a message changes nothing on the front, and a greeting shrinks only tall lettering" {
  plain = Card { design: design_of("home", "away"), style: Style {} }
  expect Drawing.of(Card { ..plain, writing: writing_of("", "", message: "Hi") })
    == Drawing.of(plain)
  expect Drawing.of(plain).greetings.is_empty()
  expect lettering_scale(card_with(plain.design, :quill, "", "Hi"), letter_strokes(plain.design))
    .is_near(82.0 / 111.0, 0.01)

  low = design_of("no", "ou")
  expect lettering_scale(card_with(low, :quill, "Hi", "Hi"), letter_strokes(low)) > 1.29
}

// From the top down come a corner word, a greeting, the lettering, a greeting and a corner word.
fn expect_all_apart(card: Card) {
  (drawn, pen) = (Drawing.of(card), card.style.pen)
  word = plain_word(card.design.word).size
  first = plain_hand.write(card.writing.first_greeting).size
  expect drawn.greetings.size == first + plain_hand.write(card.writing.second_greeting).size

  var edge = -195.5
  for marks in [
    drawn.corner_words[..word],
    drawn.greetings[..first],
    drawn.lettering[..],
    drawn.greetings[first..],
    drawn.corner_words[word..],
  ] {
    if marks.is_empty() { continue }
    box = bounds(marks, pen)
    expect box.top > edge + 3.0 and -333.0 < box.left and box.right < 333.0
    edge = box.bottom
  }

  expect edge < 192.5
}

test "the widest and the tallest greetings touch nothing" {
  pen = each(Pen.quill, :brush, :marker)
  for (word, partner) in [
    ("by", "by"), ("hello", "alley"), ("congratulate", "perseverance"),
    ("wmwmwmwmwmwm", "wmwmwmwmwmwm"), ("jiggy", "puppy"),
  ] {
    (widest, tallest) = ("W".repeat(30), "Jiggly puppy, jolly quaggy joy")
    for (first, second) in [(widest, tallest), (tallest, widest), ("'lQjy", ""), ("", "'lQjy")] {
      expect_all_apart(card_with(design_of(word, partner), pen, first, second))
    }
  }
}

test "however a card is tuned, no greeting touches anything" (
  steps: List<(Pair, Tuning)>,
  pen: Pen,
  first: List<u8>,
  second: List<u8>,
) {
  design = design_from(steps) else return
  expect_all_apart(card_with(design, pen, text_from(first, 30), "g{text_from(second, 29)}"))
}

test "every letter in a corner is clear of the border, and of the tallest letter in the lettering" {
  pen = each(Pen.quill, :brush, :marker)
  upright = Stroke.along([Point { x: 0, y: 0 }, Point { x: 0, y: -tallest_letter }])
  tallest = bounds(ink.marks([upright], pen, scale: largest_scale), pen).top
  for letter in Letter.all {
    design = design_of(letter.name.repeat(12), letter.name.repeat(12))
    box = bounds(corner_words(design, pen)[..plain_word(design.word).size], pen)
    expect box.left > -330.0 and box.right < 0.0 and box.top > -190.0 and box.bottom < tallest - 0.5
  }
}

// The least paper between two sets of marks, which is negative where they overlap.
fn gap(lettering: [Mark], corners: [Mark], pen: Pen) -> F64 {
  var least = F64.infinity()
  for mark in lettering {
    box = bounds([mark], pen)
    if -140.0 < box.top and box.bottom < 140.0 { continue }
    points = points_along(mark)
    for other in corners {
      for b in points_along(other) {
        for a in points {
          least = min(least, a.distance(b) - (mark.width + other.width) / 2.0)
        }
      }
    }
  }

  least
}

// The third way of k with t has the hairline that goes furthest.
test "with no greeting, the lettering shrinks only if it would touch a corner word" {
  set_time_limit(120s)
  (word, partner, position) =
    each(("keep", "mmmt", 0), ("mmmt", "keep", 3), ("kindly", "iiiiit", 0), ("keenly", "iiiiit", 0))
  var shrunk = 0
  for pen in Pen.all {
    for lean in 0..=100 by 2 {
      var design = design_of(word, partner)
      design.tune(position, Tuning { way: 2, lean })
      line = letter_strokes(design)
      before = ink.marks(line, pen, scale: min(1.3, 560.0 / Span.of(line).width()))
      drawn = Drawing.of(Card { design, style: Style { pen } })
      expect gap(drawn.lettering, drawn.corner_words, pen) > 0.0
      if drawn.lettering == before { continue }

      shrunk += 1
      expect gap(before, drawn.corner_words, pen) < 1.0
      expect Drawing.of(Card { design, style: Style { pen, has_corner_words: false } }).lettering
        == before
    }
  }

  expect shrunk > 0
}

test "with no greeting, any lettering is clear of the border and the corner words" (
  steps: List<(Pair, Tuning)>,
  pen: Pen,
) {
  design = design_from(steps) else return
  drawn = Drawing.of(Card { design, style: Style { pen } })
  box = bounds(drawn.lettering, pen)
  expect max(-box.left, box.right) < 333.0 and max(-box.top, box.bottom) < 192.5
  expect gap(drawn.lettering, drawn.corner_words, pen) > 0.0
}
