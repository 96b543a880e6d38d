// Lays out the message, on a patch of bare paper that's the same size as the front.
import ../rules/writing
import ../shapes/geometry { Point }
import ../shapes/plain_hand
import ./ink { Mark }
import ./room { Reach, scale_to_fit }
import ./style { Pen }

// The sheet is bare whatever the front's paper is, so the ink has to be dark.
pub const ink_color: Literal = "#1d1b2e"

const room_for_line = Reach { across: 330, down: 32 }
const largest_scale = 0.27

// This is before scaling, when a small letter is 100 high.
const line_spacing = 245.0

// Each line's marks, from the top down. The lines are all one size, and centered on the origin.
pub fn lines(message: Str, pen: Pen) -> List<List<Mark>> {
  written = writing.lines_of(message).map(line => plain_hand.write(line))
  var scale = largest_scale
  for line in written { scale = scale_to_fit(line, pen, room_for_line, scale) }
  List.filled_by(written.size, i => {
    place = F64(i) - F64(written.size - 1) / 2.0
    ink.marks(written[i], pen, scale: scale, at: Point { x: 0, y: place * line_spacing * scale })
  })
}
