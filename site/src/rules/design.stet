// A design is a word, the partner that it becomes upside down, and how each shape has been tuned.
import ./words { Letter, Word }

// The two letters that one shape has to stand for.
pub data Pair { upright: Letter, turned: Letter }

// At 0 a shape is its upright letter, and at 100 it's its turned one.
pub type Lean = Int where 0 <= it <= 100
pub const even_lean: Lean = 50

// Every pair can be drawn in this many ways, of which the first is the least strained.
pub const ways_per_pair = 3
pub type WayIndex = Int where 0 <= it < ways_per_pair

pub data Tuning { way: WayIndex = 0, lean: Lean = even_lean }

// A half turn reverses the order of the shapes, so the partner is met from its end.
pub fn pair_up(word: [Letter], partner: [Letter]) -> List<Pair> {
  proved require word.size == partner.size
  claim result.size == word.size
  claim every i, pair in result {
    pair.upright == word[i] and pair.turned == partner[partner.size - 1 - i]
  }

  backward = partner.reversed()
  List.filled_by(word.size, i => Pair { upright: word[i], turned: backward[i] })
}

pub type Design {
  pub readonly word: Word,
  pub readonly partner: Word,
  pub readonly tunings: List<Tuning>,
}
  claim @partner.size == @word.size and @tunings.size == @word.size

// Returns none if the words differ in length.
pub fn Design.of(word: Word, partner: Word) -> Design? {
  claim (result is none) == (word.size != partner.size)
  claim if result is some(design) {
    design.word == word and design.partner == partner and not design.is_tuned()
  }

  if word.size != partner.size { return none }
  Design { word, partner, tunings: List.filled(word.size, Tuning {}) }
}

// One pair for each shape, from left to right as the upright card has them.
pub fn Design.pairs(self) -> List<Pair> {
  claim result.size == @word.size

  // Read upright, the shapes spell the word. Read from the other end, they spell the partner.
  claim result.map(pair => pair.upright) == @word
  claim result.reversed().map(pair => pair.turned) == @partner

  pair_up(@word, @partner)
}

pub fn Design.is_tuned(self) -> Bool { @tunings.any(tuning => tuning != Tuning {}) }

pub fn Design.tune(edit self, position: Size, tuning: Tuning) {
  require position < @tunings.size
  claim @word == old @word and @partner == old @partner
  claim every i, now in @tunings {
    now == if i == position { tuning } else { old @tunings[i] }
  }

  @tunings[position] = tuning
}

pub fn Design.reset(edit self) {
  claim @word == old @word and @partner == old @partner and not @is_tuned()

  @tunings = List.filled(@word.size, Tuning {})
}
