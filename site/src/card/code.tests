import ../rules/designs { tuned_design }
import ../rules/words { Word }
import ../shapes/blend { blend }
import ../shapes/fit { Fit }
import ../shapes/geometry
import ../shapes/helpers { entries, form, look_the_same }
import ./fixtures { writing_from, writing_of }
import ./spacing

const promised_ways: Str = embed "../shapes/promised_ways.txt"

test "a code spells out its card, in today's order or the older one" {
  text = each("no-on-0.50-2.35-brush-moss-bare", "no-on-brush-moss-bare-0.50-2.35")
  card = read(text) else panic("the code is valid")
  expect spell(card.design.word) == "no" and spell(card.design.partner) == "on"
  expect card.design.tunings == [Tuning { way: 0, lean: 50 }, Tuning { way: 2, lean: 35 }]
  expect card.style == Style { pen: :brush, paper: :moss, has_corner_words: false }
  expect card.writing == Writing()
}

fn card_from(word: Word, tunings: [Tuning], chosen: Style) -> Card {
  Card { design: tuned_design(word, word.reversed(), tunings), style: chosen }
}

test "any card reads back from its code" (word: Word, tunings: List<Tuning>, chosen: Style) {
  card = card_from(word, tunings, chosen)
  expect read(write(card)) == card
}

test "a code that's cut short anywhere is refused" (
  word: Word,
  tunings: List<Tuning>,
  chosen: Style,
) {
  whole = write(card_from(word, tunings, chosen))
  for size in 0..whole.size { expect read(whole.first_bytes(size)) is none }
}

test "a code spells out its writing" {
  text = "no-on-0.50-0.50-Hi.2C_you.0A.0AOne.0A.0AA.2DZ_.26_9.2E-quill-cream-hints"
  card = read(text) else panic("the code is valid")
  expect card.writing == writing_of("Hi, you", "", message: "One\n\nA-Z & 9.")
  expect write(card) == text
}

fn expect_whole_or_nothing(card: Card) {
  whole = write(card)
  expect read(whole) == card and whole.percent_encode() == whole
  for size in 0..whole.size { expect read(whole.first_bytes(size)) is none }
}

test "any writing reads back from its code, and never from part of it" (
  word: Word,
  first: List<u8>,
  second: List<u8>,
  lines: List<List<u8>>,
) {
  written = writing_from(first, second, lines)
  expect_whole_or_nothing(Card { ..card_from(word, [], Style {}), writing: written })
}

test "writing that looks like part of a code is still just writing" {
  text = each("quill-cream-hints", "-quill-cream-hints-", "0.50", "quill", ".0A", "-", "a&card.20b")
  for written in [
    writing_of(text, ""),
    writing_of("", text),
    writing_of("", "", message: text),
    writing_of(text, text, message: "{text}\n\n{text}"),
  ] {
    expect_whole_or_nothing(Card { ..card_from([:n, :o], [], Style {}), writing: written })
  }
}

test "a damaged code is refused" {
  for text in [
    "",
    "no-on",
    "no-one-quill-cream-hints-0.50-0.50",
    "n0-on-quill-cream-hints-0.50-0.50",
    "no-on-crayon-cream-hints-0.50-0.50",
    "no-on-quill-cream-maybe-0.50-0.50",
    "no-on-quill-cream-hints-0.50",
    "no-on-quill-cream-hints-0.50-0.50-0.50",
    "no-on-quill-cream-hints-0.50-3.50",
    "no-on-quill-cream-hints-0.50-0.101",
    "no-on-quill-cream-hints-0.50-0.",
    "no-on-quill-cream-hints",
    "no-one-0.50-0.50-quill-cream-hints",
    "no-on-0.50-quill-cream-hints",
    "no-on-0.50-0.50-0.50-quill-cream-hints",
    "no-on-0.50-3.50-quill-cream-hints",
    "no-on-0.50-0.101-quill-cream-hints",
    "no-on-0.50-0.50-crayon-cream-hints",
    "no-on-0.50-quill-cream-hints-0.50",
    "no-on-0.50-0.50--quill-cream-hints",
    "no-on-0.50-0.50-Hi-quill-cream-hints",
    "no-on-0.50-0.50-Hi.0A-quill-cream-hints",
    "no-on-0.50-0.50-Hi.0A.0-quill-cream-hints",
    "no-on-0.50-0.50-Hi.3A.0A.0A-quill-cream-hints",
    "no-on-0.50-0.50-Hi.FF.0A.0A-quill-cream-hints",
    "no-on-0.50-0.50-Hi__you.0A.0A-quill-cream-hints",
    "no-on-0.50-0.50-Hi.0A.0A-Hi.0A.0A-quill-cream-hints",
    "no-on-0.50-Hi.0A.0A-quill-cream-hints",
    "no-on-quill-cream-hints-0.50-0.50-Hi.0A.0A",
    "no-on-0.50-0.50-{"W".repeat(31)}.0A.0A-quill-cream-hints",
    "no-on-0.50-0.50-.0A.0A{"W".repeat(37)}-quill-cream-hints",
    "no-on-0.50-0.50-.0A{".0Aa".repeat(7)}-quill-cream-hints",
  ] {
    expect read(text) is none
  }
}

test "every way that a code can name has been promised" {
  lines = entries(promised_ways)
  expect Set.of(lines.map(line => (min(line[0], line[2]), max(line[0], line[2])))).size
    == 26 * 27 / 2
  expect lines.all(line => line.split(',').list().size == design.ways_per_pair)
}

// Opens a card such as ab / ab, which has the pair both ways round, from both orders of its code.
fn opens_with(a: Str, b: Str, way: Int, lean: Lean, fit: Fit) -> Bool {
  second = if a == b { blend(fit, lean) } else { geometry.turn(blend(fit, 100 - lean)) }
  promised = spacing.set_in_line([blend(fit, lean), second])
  (both_words, tunings) = ("{a}{b}-{a}{b}", "{way}.{lean}-{way}.{lean}")
  codes = ["{both_words}-{tunings}-quill-cream-hints", "{both_words}-quill-cream-hints-{tunings}"]
  codes.all(text => {
    read(text) is some(card) and look_the_same(drawing.letter_strokes(card.design), promised)
  })
}

test "every way of every pair opens with the forms that were promised, at the lean in its code" {
  set_time_limit(120s)
  var redrawn = List<Text>()
  for number, line in entries(promised_ways) {
    (a, b) = (line[0..1], line[2..3])
    for way, names in line[4..].split(',').list() {
      [upright, turned] = names.words().list() else panic("a way has two forms")
      fit = Fit.of(form(a, upright), form(b, turned))

      // The ends show each form by itself, and over all the lines the third is every lean there is.
      if not [0, 100, number % 101].all(lean => opens_with(a, b, way, lean, fit)) {
        redrawn.push("way {way} was {upright} {a} with {turned} {b}")
      }
    }
  }

  expect redrawn.is_empty()
}
