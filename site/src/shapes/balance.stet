// Finds the lean at which each shape of a design reads best.
import ../rules/design { Design, Lean, Pair, Tuning, WayIndex, even_lean }
import ./geometry
import ./reader
import ./ways

// Further out than these, one letter all but vanishes.
const lowest_lean: Lean = 25
const highest_lean: Lean = 75

pub fn balanced(design: Design) -> Design {
  var made = copy design
  for position, pair in design.pairs() {
    way = design.tunings[position].way
    if ways.has_slider(pair, way) {
      made.tune(position, Tuning { way, lean: best_lean(pair, way) })
    }
  }

  made
}

fn best_lean(pair: Pair, way: WayIndex) -> Lean {
  leans: List<Lean> = List.filled_by(highest_lean - lowest_lean + 1, i => lowest_lean + i)
  leans.min_by(lean => {
    meters = Meters.of(pair, Tuning { way, lean })
    (meters.misread, -meters.shorter, (lean - even_lean).abs(), lean)
  }) else panic("there are leans to try")
}

// How many of a shape's two meters say "looks like", and the length of the shorter one.
data Meters { misread: Int, shorter: Int }

fn Meters.of(pair: Pair, tuning: Tuning) -> Meters {
  shape = ways.shape(pair, tuning)
  upright = reader.read_as(pair.upright, shape)
  turned = reader.read_as(pair.turned, geometry.turn(shape))
  Meters {
    misread: [upright, turned].count(reading => reading.mistaken_for is not none),
    shorter: min(upright.meter_length(), turned.meter_length()),
  }
}
