// Saves the card as a file.
import browser
import widgets/toasts
import ../card/drawing { Card, Drawing, border_inset, corner_radius, height, width }
import ../card/ink { Mark }
import ../card/style { nib_angle }
import ../card/svg_file
import ../rules/words { spell }
import ./studio

// This is enough to print the card seven inches wide at 300 dots to the inch.
const png_scale = 3.0

fn base_name(card: Card) -> Text { "{spell(card.design.word)}-{spell(card.design.partner)}" }

pub fn save_svg() {
  card = studio.card_to_save() else return
  Files.download(File([svg_file.still(card)], "{base_name(card)}.svg", type: "image/svg+xml"))
}

pub fn save_spinning_svg() {
  card = studio.card_to_save() else return
  name = "{base_name(card)}-spinning.svg"
  Files.download(File([svg_file.spinning(card)], name, type: "image/svg+xml"))
}

pub action save_png() {
  skip if running

  card = studio.card_to_save() else return
  canvas = OffscreenCanvas(width * png_scale, height * png_scale)
  paint(canvas.get_context("2d") else panic("a new canvas has a 2D context"), Drawing.of(card))
  picture = await canvas.convert_to_blob(type: "image/png") catch _ {
    toasts.show("This browser couldn't make a PNG. Try saving an SVG.", kind: :error)
    return
  }

  Files.download(File([picture], "{base_name(card)}.png", type: "image/png"))
}

fn paint(context: OffscreenCanvasRenderingContext2D, drawn: Drawing) {
  paper = drawn.style.paper
  context.scale(png_scale, png_scale)
  context.translate(width / 2.0, height / 2.0)
  context.fill_style = paper.color
  context.fill(outline(0.0))
  context.stroke_style = paper.trim
  context.stroke(outline(border_inset))

  // This is the same as ink.nib_transform.
  context.rotate(nib_angle.to_radians())
  context.scale(1.0, drawn.style.pen.flatness)
  context.line_cap = :round
  context.line_join = :round
  paint_marks(context, drawn.corner_words, paper.trim)
  paint_marks(context, drawn.greetings, paper.ink)
  paint_marks(context, drawn.lettering, paper.ink)
}

fn outline(inset: F64) -> Path2D {
  (across, down) = (width - 2.0 * inset, height - 2.0 * inset)
  path = Path2D()
  path.round_rect(-across / 2.0, -down / 2.0, across, down, corner_radius - inset)
  path
}

fn paint_marks(context: OffscreenCanvasRenderingContext2D, marks: [Mark], color: Literal) {
  context.stroke_style = color
  for mark in marks {
    context.line_width = mark.width
    context.stroke(Path2D(mark.path))
  }
}
