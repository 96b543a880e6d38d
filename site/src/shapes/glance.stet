// What a whole design may be taken for, going by the reader's verdict on each of its shapes.
import ../rules/design { Design }
import ../rules/words { Letter }
import ./geometry { Stroke }
import ./reader
import ./ways

pub fn upright(design: Design) -> List<Letter> {
  pairs = design.pairs()
  List.filled_by(
    pairs.size,
    i => seen_as(pairs[i].upright, ways.shape(pairs[i], design.tunings[i])),
  )
}

// Turned over, the last shape is read first.
pub fn turned(design: Design) -> List<Letter> {
  pairs = design.pairs()
  List
    .filled_by(pairs.size, i => {
      seen_as(pairs[i].turned, geometry.turn(ways.shape(pairs[i], design.tunings[i])))
    })
    .reversed()
}

fn seen_as(intended: Letter, strokes: [Stroke]) -> Letter {
  reader.read_as(intended, strokes).mistaken_for else intended
}
