import ../rules/words { Word }

test "a code spells out its card, in today's order or the older one" {
  text = each("no-on-0.50-2.35-brush-moss-bare", "no-on-brush-moss-bare-0.50-2.35")
  card = read(text) else panic("the code is valid")
  expect spell(card.design.word) == "no" and spell(card.design.partner) == "on"
  expect card.design.tunings == [Tuning { way: 0, lean: 50 }, Tuning { way: 2, lean: 35 }]
  expect card.style == Style { pen: :brush, paper: :moss, has_hints: false }
}

fn card_from(word: Word, tunings: [Tuning], chosen: Style) -> Card {
  var made = Design.of(word, word.reversed()) else panic("same letters")
  for position in 0..min(word.size, tunings.size) { made.tune(position, tunings[position]) }
  Card { design: made, style: chosen }
}

test "any card reads back from its code" (word: Word, tunings: List<Tuning>, chosen: Style) {
  card = card_from(word, tunings, chosen)
  expect read(write(card)) == card
}

test "a code that's cut short anywhere is refused" (
  word: Word,
  tunings: List<Tuning>,
  chosen: Style,
) {
  whole = write(card_from(word, tunings, chosen))
  for size in 0..whole.size { expect read(whole.first_bytes(size)) is none }
}

test "a damaged code is refused" {
  for text in [
    "",
    "no-on",
    "no-one-quill-cream-hints-0.50-0.50",
    "n0-on-quill-cream-hints-0.50-0.50",
    "no-on-crayon-cream-hints-0.50-0.50",
    "no-on-quill-cream-maybe-0.50-0.50",
    "no-on-quill-cream-hints-0.50",
    "no-on-quill-cream-hints-0.50-0.50-0.50",
    "no-on-quill-cream-hints-0.50-3.50",
    "no-on-quill-cream-hints-0.50-0.101",
    "no-on-quill-cream-hints-0.50-0.",
    "no-on-quill-cream-hints",
    "no-one-0.50-0.50-quill-cream-hints",
    "no-on-0.50-quill-cream-hints",
    "no-on-0.50-0.50-0.50-quill-cream-hints",
    "no-on-0.50-3.50-quill-cream-hints",
    "no-on-0.50-0.101-quill-cream-hints",
    "no-on-0.50-0.50-crayon-cream-hints",
    "no-on-0.50-quill-cream-hints-0.50",
  ] {
    expect read(text) is none
  }
}
