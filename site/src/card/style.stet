// The pens and papers that a card can be made with.

// A nib is an ellipse, `width` long and `flatness` times that across. An ellipse is the same after
// a half turn, and so is a slant, so neither favors one reading.
pub table Pen | label: Str | width: F64 | flatness: F64 | slant: F64 {
  quill       | "Quill"    | 22.0       | 0.34          | 0.12
  brush       | "Brush"    | 24.0       | 0.6           | 0.22
  marker      | "Marker"   | 14.0       | 1.0           | 0.0
}

// Every nib is held at this many degrees from the horizontal.
pub const nib_angle = -35.0

pub table Paper | label: Str | color: Literal | ink: Literal | trim: Literal {
  cream         | "Cream"    | "#fbf4e4"      | "#23203a"    | "#b5432e"
  midnight      | "Midnight" | "#171c3a"      | "#f4d68a"    | "#9aa7e0"
  rose          | "Rose"     | "#fbdcd9"      | "#8c1638"    | "#b04a62"
  moss          | "Moss"     | "#1f4537"      | "#f4f0dc"    | "#b3cf8f"
  poppy         | "Poppy"    | "#c93a26"      | "#fff6e6"    | "#ffd9a3"
  white         | "White"    | "#ffffff"      | "#111111"    | "#6b6b6b"
}

pub data Style {
  pen: Pen = :quill,
  paper: Paper = :cream,
  // Whether the two words are spelled out in the corners, like the indexes of a playing card.
  has_corner_words: Bool = true,
}
