// The frames that a card is shown in, as viewBoxes. They're centered on the origin, as the card is.
import ./drawing { height, width }

pub fn view_box(across: F64, down: F64) -> Text { "{-across / 2.0} {-down / 2.0} {across} {down}" }

// The front or the inside fills this exactly.
pub const snug: Text = view_box(width, height)

// A turning card shrinks to keep within this height, and then its corners keep within this width.
pub const turning_height = height + 70.0
const turning_width = width + 40.0

// stage.css lets a card spill out of its frame. So this one can be a little short for a card on
// end, which leaves less empty table around one that's at rest.
pub const stage: Text = view_box(turning_width, turning_height - 10.0)

// The preview in step 5 is cut off at its frame, so that has room to spare for a card on end.
pub const preview: Text = view_box(turning_width, turning_height + 10.0)
