// Writes a whole card as one short line, for a link or the shelf. An example is
// "no-on-0.50-2.35-quill-cream-hints", whose numbers are the way and the lean of each shape. It
// ends in a word, since a number that had been cut short would still be a number.
import ../rules/design { Design, Lean, Tuning, WayIndex }
import ../rules/words { spell }
import ./drawing { Card }
import ./style { Paper, Pen, Style }

pub fn write(card: Card) -> Text {
  (made, chosen) = (card.design, card.style)
  hints = if chosen.has_hints { "hints" } else { "bare" }
  tunings = made.tunings.map(tuning => "{tuning.way}.{tuning.lean}").join("-")
  "{spell(made.word)}-{spell(made.partner)}-{tunings}-{chosen.pen.name}-{chosen.paper.name}-{hints}"
}

// A link can be cut short or edited, so this returns none unless it's all in order.
pub fn read(text: Str) -> Card? {
  parts = text.split('-').list()
  [word, partner, third, _, _, ..] = parts else return none

  // Older links and kept cards have the style before the tunings.
  (looks, tunings) = if Pen.from_name(third) is none {
    (parts[parts.size - 3..], parts[2..parts.size - 3])
  } else {
    (parts[2..5], parts[5..])
  }

  var made = try (Design.of(words.parse(word), words.parse(partner)) catch _ { return none })
  if tunings.size != made.tunings.size { return none }
  for position, tuning in tunings { made.tune(position, try read_tuning(tuning)) }
  Card { design: made, style: try read_style(looks[0], looks[1], looks[2]) }
}

fn read_style(pen: Str, paper: Str, hints: Str) -> Style? {
  has_hints = match hints {
    "hints" => true
    "bare" => false
    else => return none
  }

  Style { pen: try Pen.from_name(pen), paper: try Paper.from_name(paper), has_hints }
}

fn read_tuning(text: Str) -> Tuning? {
  (way, some(lean)) = text.cut('.') else return none
  Tuning { way: try WayIndex.of(try way.to_int()), lean: try Lean.of(try lean.to_int()) }
}
