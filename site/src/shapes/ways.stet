// The ways to draw each pair of letters, as search.stet found them. README.md says how to bring
// ways.txt up to date after a change to the alphabet.
import ../rules/design { Pair, Tuning, WayIndex }
import ../rules/ranking { Strain, StrainTable }
import ../rules/words { Letter }
import ./alphabet
import ./blend { blend }
import ./fit { Fit }
import ./geometry { Stroke }

// Two forms, by their positions in the alphabet, and the strain on an even blend of them.
data Way { upright: Size, turned: Size, strain: Strain }

const listing: Str = embed "ways.txt"
const ways_by_line: List<List<Way>> = listing.lines().map(parse_line)

// Reads a line such as "a e: curled small 18, two-storey italic 25, round small 60".
fn parse_line(line: Str) -> List<Way> {
  (letters, some(ways)) = line.cut(':') else panic("a line begins with its letters")
  [first, second] = letters.words().list() else panic("a pair has two letters")
  ways.split(',').list().map(way => {
    [upright, turned, number] = way.words().list() else panic("a way has two forms and a strain")
    Way {
      upright: alphabet.find(first, upright),
      turned: alphabet.find(second, turned),
      strain: number.to_int() else panic("a strain is a number"),
    }
  })
}

// The lines go aa, ab, bb, ac, bc, cc and so on. A pair that's out of order uses its opposite's.
fn way_for(pair: Pair, index: WayIndex) -> Way {
  (a, b) = (Int(pair.upright), Int(pair.turned))
  (earlier, later) = (min(a, b), max(a, b))
  ways_by_line[later * (later + 1) / 2 + earlier][index]
}

pub fn strain(pair: Pair, index: WayIndex) -> Strain { way_for(pair, index).strain }

// Letters that are this close to each other leave a slider with nothing to change.
const perfect_strain = 5

pub fn has_slider(pair: Pair, index: WayIndex) -> Bool { strain(pair, index) > perfect_strain }

pub const strain_table: StrainTable = best_strains()

fn best_strains() -> StrainTable {
  var table = StrainTable { rows: [[0; 26]; 26] }
  for upright in Letter.all {
    for turned in Letter.all {
      table.rows[Int(upright)][Int(turned)] = strain(Pair { upright, turned }, 0)
    }
  }

  table
}

// The strokes of one shape, as it's seen upright.
pub fn shape(pair: Pair, tuning: Tuning) -> List<Stroke> {
  way = way_for(pair, tuning.way)
  fit = Fit.of(alphabet.forms[way.upright].strokes, alphabet.forms[way.turned].strokes)
  if Int(pair.upright) <= Int(pair.turned) {
    blend(fit, tuning.lean)
  } else {
    geometry.turn(blend(fit, 100 - tuning.lean))
  }
}

// Turned over, a shape is the very one that the toy draws for its letters the other way round. A
// letter that's paired with itself is left out, since such a way can have two different forms.
pub proof fn turns_into_its_opposite(pair: Pair, tuning: Tuning) {
  require pair.upright != pair.turned

  claim identical(
    geometry.turn(shape(pair, tuning)),
    shape(
      Pair { upright: pair.turned, turned: pair.upright },
      Tuning { ..tuning, lean: 100 - tuning.lean },
    ),
  )
}
