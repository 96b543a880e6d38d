// What a whole design may be taken for, going by the reader's verdict on each of its shapes.
import ../rules/design { Design }
import ../rules/words { Letter }
import ./reader
import ./ways

pub data Glance { upright: List<Letter> = [], turned: List<Letter> = [] }

pub fn Glance.of(design: Design) -> Glance {
  var seen = Glance {}
  for i, pair in design.pairs() {
    readings = reader.read_both_ways(pair, ways.shape(pair, design.tunings[i]))
    seen.upright.push(readings.upright.mistaken_for else pair.upright)

    // Turned over, the last shape is read first.
    seen.turned.insert(0, readings.turned.mistaken_for else pair.turned)
  }

  seen
}
