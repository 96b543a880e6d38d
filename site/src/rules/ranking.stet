// Ranks the possible partners of a word by their worst letter pair.
import ./design { Pair, pair_up }
import ./words { Letter, Word, spell }

// How hard it is for one shape to pass for both of its letters. At 0 it's a perfect match.
pub type Strain = Int where 0 <= it <= 100

pub type Grade = natural | easy | strained | tangled

pub table grade(strain: Strain) -> Grade {
  0..=20  => :natural
  21..=45 => :easy
  46..=64 => :strained
  else    => :tangled
}

// There's a row for each upright letter, and in it a strain for each turned one.
pub data StrainTable { rows: [[Strain; 26]; 26] }

pub fn StrainTable.strain(self, pair: Pair) -> Strain { @rows[Int(pair.upright)][Int(pair.turned)] }

pub data Suggestion {
  partner: Word,
  // One for each shape, in the order of the upright word's letters.
  strains: List<Strain>,
  worst: Strain,
}

// The strain on the shape at `position`, worked out directly from the brief's rule for pairing.
spec fn strain_at(table: StrainTable, word: [Letter], partner: [Letter], position: Int) -> Int {
  table.rows[Int(word[position])][Int(partner[word.size - 1 - position])]
}

spec fn is_judged_fairly(table: StrainTable, word: [Letter], suggestion: Suggestion) -> Bool {
  suggestion.partner.size == word.size
    and suggestion.strains.size == word.size
    and (every i, strain in suggestion.strains {
      strain == strain_at(table, word, suggestion.partner, i) and strain <= suggestion.worst
    })
    and suggestion.strains.has(suggestion.worst)
}

fn judge(table: StrainTable, word: Word, partner: Word) -> Suggestion {
  proved require word.size == partner.size
  claim result.partner == partner and is_judged_fairly(table, word, result)

  strains = pair_up(word, partner).map(pair => table.strain(pair))
  Suggestion { partner, strains, worst: strains.max() else panic("a word has letters") }
}

spec fn is_tie_settled(earlier: Suggestion, later: Suggestion) -> Bool {
  (total, later_total) = (earlier.strains.sum(), later.strains.sum())
  total < later_total or (total == later_total and spell(earlier.partner) <= spell(later.partner))
}

// The other pairs only count when two partners' worst pairs are equally strained.
pub fn rank(table: StrainTable, word: Word, vocabulary: [Word]) -> List<Suggestion> {
  claim is_permutation(
    result.map(suggestion => suggestion.partner),
    vocabulary.filter(partner => partner.size == word.size),
  )
  claim every suggestion in result { is_judged_fairly(table, word, suggestion) }
  claim every later in 0..result.size {
    every earlier in 0..later { result[earlier].worst <= result[later].worst }
  }

  // A tie goes to the lower total, and then to the alphabet, however the vocabulary is ordered.
  claim every later in 0..result.size {
    every earlier in 0..later {
      if result[earlier].worst == result[later].worst {
        is_tie_settled(result[earlier], result[later])
      }
    }
  }

  // No bad shape hides among good ones. Whichever shape of a suggestion you look at, every later
  // suggestion has one that's at least as strained.
  claim every later in 0..result.size {
    every earlier in 0..later {
      every strain in result[earlier].strains {
        result[later].strains.any(other => other >= strain)
      }
    }
  }

  var suggestions = List<Suggestion>()
  for partner in vocabulary {
    if partner.size == word.size { suggestions.push(judge(table, word, partner)) }
  }

  suggestions.sort_by(
    suggestion => (suggestion.worst, suggestion.strains.sum(), spell(suggestion.partner))
  )
  suggestions
}
