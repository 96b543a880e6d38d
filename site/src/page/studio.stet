// The card that's being worked on.
import router
import ../card/code
import ../card/drawing { Card, Drawing }
import ../card/style { Style }
import ../rules/design { Design, Lean, Tuning, WayIndex }
import ../rules/ranking { Suggestion }
import ../rules/vocabulary
import ../rules/words { Word, WordError }
import ../shapes/ways
import ./turntable

pub var card = linked_card() else Card { design: pair("home", "away"), style: Style {} }

// What's in the word's field. While that isn't a word, the card keeps the last one that was.
pub var typed = words.spell(@card.design.word)
pub live typing_problem = problem_with(@typed)

// The designs that have been left for others, with the latest last. Going back to one brings back
// its tuning, so trying another word or partner never costs any work.
var drafts: List<Design> = []

pub live word = @card.design.word
pub live partner = @card.design.partner
pub live suggestions = suggest(@word)
pub live drawing = Drawing.of(@card)

fn linked_card() -> Card? { code.read(try router.query("card")) }

fn pair(word: Str, partner: Str) -> Design {
  Design.of(words.known(word), words.known(partner)) else panic("the words have the same length")
}

fn problem_with(text: Str) -> WordError? {
  _ = words.parse(text) catch problem { return problem }
  none
}

fn suggest(word: Word) -> List<Suggestion> {
  ranking.rank(ways.strain_table, word, vocabulary.of_length(word.size))
}

pub fn type_word(text: Str) {
  @typed = text
  new_word = words.parse(text) catch _ { return }
  if new_word == @word { return }
  new_partner =
    @drafts.last_where(draft => draft.word == new_word)?.partner else suggest(new_word)[0].partner
  _ = take_up(new_word, new_partner)
}

// Returns false, and changes nothing, if the partner's length isn't the word's.
pub fn try_partner(new_partner: Word) -> Bool { take_up(copy @word, new_partner) }

fn take_up(new_word: Word, new_partner: Word) -> Bool {
  fresh = Design.of(new_word, new_partner) else return false
  set_aside()
  @card.design = @drafts.last_where(draft => have_same_words(draft, fresh)) else fresh
  turntable.set_upright()
  true
}

pub fn open(other: Card) {
  set_aside()
  @card = other
  @typed = words.spell(other.design.word)
  turntable.set_upright()
}

fn set_aside() {
  current = copy @card.design
  @drafts.retain(draft => not have_same_words(draft, current))
  @drafts.push(current)
}

fn have_same_words(a: Design, b: Design) -> Bool { a.word == b.word and a.partner == b.partner }

pub fn set_lean(position: Size, lean: Lean) {
  @card.design.tune(position, Tuning { ..@card.design.tunings[position], lean })
  turntable.stop_spinning()
}

pub fn set_way(position: Size, way: WayIndex) {
  @card.design.tune(position, Tuning { ..@card.design.tunings[position], way })
  turntable.stop_spinning()
}

pub fn reset() {
  @card.design.reset()
  turntable.stop_spinning()
}

pub fn set_style(chosen: Style) { @card.style = chosen }
