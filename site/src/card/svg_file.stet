// Writes a card as an SVG file that stands alone.
import markup
import ../rules/words { spell }
import ./drawing { Card, Drawing, border_inset, corner_radius, height, width }
import ./frames
import ./ink { Mark }
import ./style { Pen }

const animation: Html = embed "spinning.html"

pub fn still(card: Card) -> Text { document(card, width, height, art(Drawing.of(card))) }

// The picture is a square, so that the card's corners stay inside it all the way round.
pub fn spinning(card: Card) -> Text {
  side = width.hypot(height).ceil()
  document(card, side, side, "{animation}<g class=\"spinning\">{art(Drawing.of(card))}</g>")
}

fn document(card: Card, across: F64, down: F64, content: Html) -> Text {
  view_box = frames.view_box(across, down)
  svg: Html = """
    <svg xmlns="http://www.w3.org/2000/svg" viewBox="{view_box}" width="{across}" height="{down}">
    <title>{spell(card.design.word)}, which turns over to read {spell(card.design.partner)}</title>
    {content}
    </svg>
    """
  svg.xml()
}

fn art(drawn: Drawing) -> Html {
  paper = drawn.style.paper
  in_ink = drawn.greetings + drawn.lettering
  """
    <g fill="{paper.color}">{outline(0.0)}</g>
    <g fill="none" stroke="{paper.trim}">{outline(border_inset)}</g>
    <g stroke="{paper.trim}">{inked(drawn.corner_words, drawn.style.pen)}</g>
    <g stroke="{paper.ink}">{inked(in_ink, drawn.style.pen)}</g>
    """
}

fn outline(inset: F64) -> Html {
  (across, down) = (width - 2.0 * inset, height - 2.0 * inset)
  """
    <rect x="{-across / 2.0}" y="{-down / 2.0}" width="{across}" height="{down}" rx="{corner_radius - inset}"/>
    """
}

fn inked(marks: [Mark], pen: Pen) -> Html {
  var paths = List<Html>()
  for mark in marks {
    paths.push("\n<path d=\"{mark.path}\" stroke-width=\"{mark.width}\"/>")
  }

  """
    <g transform="{ink.nib_transform(pen)}" fill="none" stroke-linecap="round" stroke-linejoin="round">{paths}
    </g>
    """
}
