// Writes a whole card as one short line, for a link or the shelf. An example is
// "no-on-0.50-2.35-quill-cream-hints", whose numbers are the way and the lean of each shape. It
// ends in a word, since a number that had been cut short would still be a number. Any writing comes
// before the style, so that a code can't lose it and still have an ending.
//
// That ending is "hints" for a card with corner words, and "bare" for one without. Links that have
// been sent say so, and new ones have to as well.
import ../rules/design { Design, Lean, Tuning, WayIndex }
import ../rules/words { spell }
import ../rules/writing { Field, Writing }
import ./drawing { Card }
import ./style { Paper, Pen, Style }

pub fn write(card: Card) -> Text {
  (made, chosen) = (card.design, card.style)
  corners = if chosen.has_corner_words { "hints" } else { "bare" }
  var middle = made.tunings.map(tuning => "{tuning.way}.{tuning.lean}").join("-")
  if card.writing != Writing() { middle.add("-{write_writing(card.writing)}") }
  "{spell(made.word)}-{spell(made.partner)}-{middle}-{chosen.pen.name}-{chosen.paper.name}-{corners}"
}

const unescaped = ascii_set_where(c => c is 'A'..='Z' | 'a'..='z' | '0'..='9' | ' ')

// The three texts, with line breaks between them, as in "Hi_there.21.0ABye.0A". It's escaped as an
// address would be, but with dots, so that nothing which passes a link on has cause to change it.
fn write_writing(written: Writing) -> Text {
  texts = Field.all.map(field => written.text(field)).join("\n")
  texts.percent_encode(keep: unescaped).replace("%", ".").replace(" ", "_")
}

// A link can be cut short or edited, so this returns none unless it's all in order.
pub fn read(text: Str) -> Card? {
  parts = text.split('-').list()
  [word, partner, third, _, _, ..] = parts else return none

  // Older links and kept cards have the style before the tunings.
  is_older = Pen.from_name(third) is not none
  (looks, middle) = if is_older {
    (parts[2..5], parts[5..])
  } else {
    (parts[parts.size - 3..], parts[2..parts.size - 3])
  }

  var made = try (Design.of(words.parse(word), words.parse(partner)) catch _ { return none })
  shapes = made.tunings.size
  if middle.size < shapes { return none }
  for position, tuning in middle[..shapes] { made.tune(position, try read_tuning(tuning)) }
  written = match middle[shapes..] {
    [] => Writing()
    [part] if not is_older => try read_writing(part)
    else => return none
  }

  Card { design: made, style: try read_style(looks[0], looks[1], looks[2]), writing: written }
}

fn read_writing(part: Str) -> Writing? {
  texts = try part.replace("_", " ").replace(".", "%").percent_decode()
  var written = Writing()
  for i, text in texts.split_n('\n', Field.all.size) {
    written.set(Field.all[i], text) catch _ { return none }
  }

  // Text that had to be tidied, or that has a field missing, isn't what was sent.
  if write_writing(written) == part { written } else { none }
}

fn read_style(pen: Str, paper: Str, corners: Str) -> Style? {
  has_corner_words = match corners {
    "hints" => true
    "bare" => false
    else => return none
  }

  Style { pen: try Pen.from_name(pen), paper: try Paper.from_name(paper), has_corner_words }
}

fn read_tuning(text: Str) -> Tuning? {
  (way, some(lean)) = text.cut('.') else return none
  Tuning { way: try WayIndex.of(try way.to_int()), lean: try Lean.of(try lean.to_int()) }
}
