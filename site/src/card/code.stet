// Writes a whole card as one short line, for a link or the shelf. An example is
// "no-on-quill-cream-hints-0.50-2.35", which ends with the way and the lean of each shape.
import ../rules/design { Design, Lean, Tuning, WayIndex }
import ../rules/words { spell }
import ./drawing { Card }
import ./style { Paper, Pen, Style }

pub fn write(card: Card) -> Text {
  (made, chosen) = (card.design, card.style)
  hints = if chosen.has_hints { "hints" } else { "bare" }
  tunings = made.tunings.map(tuning => "{tuning.way}.{tuning.lean}").join("-")
  "{spell(made.word)}-{spell(made.partner)}-{chosen.pen.name}-{chosen.paper.name}-{hints}-{tunings}"
}

// A link can be cut short or edited, so this returns none unless it's all in order.
pub fn read(text: Str) -> Card? {
  parts = text.split('-').list()
  [word, partner, pen, paper, hints, ..] = parts else return none
  var made = try (Design.of(words.parse(word), words.parse(partner)) catch _ { return none })
  tunings = parts[5..]
  if tunings.size != made.tunings.size { return none }
  for position, tuning in tunings { made.tune(position, try read_tuning(tuning)) }
  Card { design: made, style: try read_style(pen, paper, hints) }
}

fn read_style(pen: Str, paper: Str, hints: Str) -> Style? {
  has_hints = match hints {
    "hints" => true
    "bare" => false
    else => return none
  }

  Style { pen: try Pen.from_name(pen), paper: try Paper.from_name(paper), has_hints }
}

fn read_tuning(text: Str) -> Tuning? {
  (way, some(lean)) = text.cut('.') else return none
  Tuning { way: try WayIndex.of(try way.to_int()), lean: try Lean.of(try lean.to_int()) }
}
