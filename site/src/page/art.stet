// Draws a card in SVG, centered on the origin.
import ../card/drawing { Drawing, border_inset, corner_radius, height, width }
import ../card/ink { Mark }
import ../card/style { Pen }
import ../shapes/geometry { Span, Stroke }

pub view CardArt(drawing: Drawing) {
  live paper = drawing.style.paper

  <rect
    class="paper"
    x={-width / 2.0}
    y={-height / 2.0}
    width={width}
    height={height}
    rx={corner_radius}
    fill={@paper.color}
  />
  <rect
    x={border_inset - width / 2.0}
    y={border_inset - height / 2.0}
    width={width - 2.0 * border_inset}
    height={height - 2.0 * border_inset}
    rx={corner_radius - border_inset}
    fill="none"
    stroke={@paper.trim}
  />
  <g class="corner-words" stroke={@paper.trim}>
    <Ink marks={drawing.corner_words} pen={drawing.style.pen}/>
  </g>
  if not drawing.greetings.is_empty() {
    <g class="greetings" stroke={@paper.ink}>
      <Ink marks={drawing.greetings} pen={drawing.style.pen}/>
    </g>
  }
  <g class="lettering" stroke={@paper.ink}>
    <Ink marks={drawing.lettering} pen={drawing.style.pen}/>
  </g>
}

// Some strokes by themselves, in the color of the text around them.
pub view Specimen(strokes: [Stroke], pen: Pen, is_turned: Bool = false) {
  live half_width = (Span.of(strokes).width() / 2.0 + 30.0).round()

  <svg class="specimen" viewBox="{-@half_width} -112 {2.0 * @half_width} 224" aria-hidden="true">
    <g stroke="currentColor" transform={if is_turned { "rotate(180)" } else { "rotate(0)" }}>
      <Ink marks={ink.marks(strokes, pen)} pen={pen}/>
    </g>
  </svg>
}

// The marks take their color from the `stroke` of whatever they're drawn in.
pub view Ink(marks: [Mark], pen: Pen) {
  <g transform={ink.nib_transform(pen)} fill="none" stroke-linecap="round" stroke-linejoin="round">
    for i, mark in marks key i {
      <path d={mark.path} stroke-width={mark.width}/>
    }
  </g>
}
