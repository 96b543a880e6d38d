// Makes designs for the tests.
import ./design { Design, Pair, Tuning }
import ./words { Word, known }

// The tunings go to the first shapes, and any that are left over are ignored.
pub fn tuned_design(word: Word, partner: Word, tunings: [Tuning]) -> Design {
  var made = Design.of(word, partner) else panic("the words have the same length")
  for position in 0..min(word.size, tunings.size) { made.tune(position, tunings[position]) }
  made
}

pub fn design_of(word: Str, partner: Str, tunings: [Tuning] = []) -> Design {
  tuned_design(known(word), known(partner), tunings)
}

// A design with a shape for each generated step, unless they're too few or too many for a word.
pub fn design_from(steps: [(Pair, Tuning)]) -> Design? {
  word = try Word.of(steps.map(step => step.0.upright))
  tuned_design(word, steps.map(step => step.0.turned), steps.map(step => step.1))
}
