// What a whole design may be taken for, going by the reader's verdict on each of its shapes.
import ../rules/design { Design }
import ../rules/words { Letter }
import ./geometry { Stroke }
import ./reader
import ./ways

pub data Glance { upright: List<Letter> = [], turned: List<Letter> = [] }

pub fn Glance.of(design: Design) -> Glance {
  var seen = Glance {}
  for i, pair in design.pairs() {
    shape = ways.shape(pair, design.tunings[i])
    seen.upright.push(seen_as(pair.upright, shape))

    // Turned over, the last shape is read first.
    seen.turned.insert(0, seen_as(pair.turned, geometry.turn(shape)))
  }

  seen
}

fn seen_as(intended: Letter, strokes: [Stroke]) -> Letter {
  reader.read_as(intended, strokes).mistaken_for else intended
}
