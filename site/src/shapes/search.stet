// Finds the best ways to draw each pair of letters, by trying every form of one against every form
// of the other. That's too slow to repeat at each visit, so the page reads the answers in ways.txt.
import ../rules/design { Pair, even_lean, ways_per_pair }
import ../rules/ranking { Strain }
import ../rules/words { Letter }
import ./alphabet { Form }
import ./blend { blend }
import ./fit { Fit }
import ./geometry
import ./reader { Impression }

data Candidate { forms: Text, strain: Strain, impression: Impression }

// Reading a shape is slower than fitting one, so only the closest fits are read.
const fits_worth_reading = 12

// Shapes that differ by less than this would look like the same choice offered twice.
const visible_difference = 22.0

// About this much line goes into a shape of average complexity.
const typical_length = 380.0

// The more doubtful reading counts for most. The mismatch counts too, since the reader forgives a
// tangle in which both letters are present.
fn assess(upright: Form, turned: Form) -> Candidate {
  fit = Fit.of(upright.strokes, turned.strokes)
  shape = blend(fit, even_lean)
  readings = reader.read_both_ways(Pair { upright: upright.letter, turned: turned.letter }, shape)
  (a, b) = (readings.upright.doubt, readings.turned.doubt)
  flaws = 0.4 * max(a, b) + 0.15 * min(a, b) + 0.45 * fit.mismatch

  // The same flaws are harder to see past in a busy shape than in a simple one.
  strain = flaws * (geometry.total_length(shape) / typical_length).pow(0.2)
  Candidate {
    forms: "{upright.name} {turned.name}",
    strain: strain.round().to_int_clamped(0, 100),
    impression: Impression.of(shape),
  }
}

fn candidates(pair: Pair) -> List<Candidate> {
  var fits = List<(F64, Form, Form)>()
  for upright in alphabet.forms_of(pair.upright) {
    for turned in alphabet.forms_of(pair.turned) {
      fits.push((Fit.of(upright.strokes, turned.strokes).mismatch, upright, turned))
    }
  }

  // Rounding lets the plainer forms win a near tie.
  fits.sort_by(fit => fit.0.round())
  fits.truncate(fits_worth_reading)
  fits
    .map(((_, upright, turned)) => assess(upright, turned))
    .sorted_by(candidate => candidate.strain)
}

// Takes the least strained candidates, passing over those that look like one already taken.
fn search(pair: Pair) -> List<Candidate> {
  var remaining = candidates(pair), chosen = List<Candidate>()
  for _ in 0..ways_per_pair {
    fresh = remaining.find_where(candidate => {
      chosen.all(taken => taken.impression.difference(candidate.impression) >= visible_difference)
    })

    chosen.push(remaining.remove(fresh else 0))
  }

  chosen.sorted_by(candidate => candidate.strain)
}

// The text of ways.txt. The shape for "h turns into y" is the one for "y turns into h" upside down,
// so it only lists the pairs that are in alphabetical order.
pub fn listing() -> Text {
  var lines = List<Text>()
  for turned in Letter.all {
    for upright in Letter.all[..Int(turned) + 1] {
      ways = search(Pair { upright, turned }).map(way => "{way.forms} {way.strain}")
      lines.push("{upright.name} {turned.name}: {ways.join(", ")}")
    }
  }

  lines.join("\n")
}
