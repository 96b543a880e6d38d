// The card that's being worked on.
import ../card/drawing { Card, Drawing }
import ../card/style { Style }
import ../rules/design { Design }
import ../rules/ranking { Suggestion }
import ../rules/vocabulary
import ../rules/words { Word, WordError }
import ../shapes/ways

pub var card = Card { design: pair("home", "away"), style: Style {} }

// What's in the word's field. While that isn't a word, the card keeps the last one that was.
pub var typed = words.spell(@card.design.word)
pub live typing_problem = problem_with(@typed)

pub live word = @card.design.word
pub live partner = @card.design.partner
pub live drawing = Drawing.of(@card)

fn pair(word: Str, partner: Str) -> Design {
  Design.of(words.known(word), words.known(partner)) else panic("the words have the same length")
}

fn problem_with(text: Str) -> WordError? {
  _ = words.parse(text) catch problem { return problem }
  none
}

fn suggest(word: Word) -> List<Suggestion> {
  ranking.rank(ways.strain_table, word, vocabulary.of_length(word.size))
}

pub fn type_word(text: Str) {
  @typed = text
  new_word = words.parse(text) catch _ { return }
  if new_word == @word { return }
  best = suggest(new_word)[0].partner
  @card.design = Design.of(new_word, best) else panic("a suggestion has the word's length")
}
