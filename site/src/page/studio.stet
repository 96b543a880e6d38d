// The card that's being worked on.
import router
import widgets/toasts
import ../card/code
import ../card/drawing { Card, Drawing }
import ../card/style { Style }
import ../rules/design { Design, Lean, Tuning, WayIndex }
import ../rules/drafts { Drafts }
import ../rules/entries as typing { Entries }
import ../rules/ranking { Suggestion }
import ../rules/vocabulary
import ../rules/words { Word, WordError }
import ../rules/writing { Field, Writing }
import ../shapes/balance
import ../shapes/ways
import ./turntable

var work = Drafts(linked_card()?.design else pair("home", "away"))
var card_style = linked_card()?.style else Style {}
pub var entries = Entries.of(linked_card()?.writing else Writing())
pub live card = Card { design: @work.current, style: @card_style, writing: @entries.writing }

// What's in the word's field. While that isn't a word, the card keeps the last one that was.
pub var typed = words.spell(@card.design.word)
pub live typing_problem = problem_with(@typed)
pub live has_mistake = @typing_problem is not none or @entries.has_mistake()

// Writing that's just as a kept card has it can be had again from the shelf.
var is_writing_from_shelf = false

pub live word = @card.design.word
pub live partner = @card.design.partner
pub live suggestions = suggest(@word)
pub live has_earlier_tuning = @work.has_earlier_tuning()
pub live drawing = Drawing.of(@card)

fn linked_card() -> Card? { code.read(try router.query("card")) }

fn pair(word: Str, partner: Str) -> Design {
  Design.of(words.known(word), words.known(partner)) else panic("the words have the same length")
}

fn problem_with(text: Str) -> WordError? {
  _ = words.parse(text) catch problem { return problem }
  none
}

fn suggest(word: Word) -> List<Suggestion> {
  ranking.rank(ways.strain_table, word, vocabulary.of_length(word.size))
}

// While a field shows a mistake, the card on show isn't one that was asked for.
pub fn card_to_save() -> Card? {
  claim (result is none)
    == (@typing_problem is not none or any field: Field { @entries.problem(field) is not none })
  claim if result is some(given) { given == @card }

  if @has_mistake { none } else { @card }
}

pub fn type_word(text: Str) {
  @typed = text
  new_word = words.parse(text) catch _ { return }
  if new_word == @word { return }
  new_partner = @work.last_partner(new_word) else suggest(new_word)[0].partner
  _ = take_up(new_word, new_partner)
}

pub fn write(field: Field, text: Str) {
  @entries.enter(field, text)
  @is_writing_from_shelf = false
  turntable.stop_spinning()
}

// Returns false, and changes nothing, if the partner's length isn't the word's.
pub fn try_partner(new_partner: Word) -> Bool { take_up(copy @word, new_partner) }

fn take_up(new_word: Word, new_partner: Word) -> Bool {
  fresh = Design.of(new_word, new_partner) else return false
  @work.return_to(fresh)
  turntable.set_upright()
  true
}

pub fn open(other: Card) {
  @work.switch_to(other.design)
  @card_style = other.style
  @typed = words.spell(other.design.word)
  replace_writing(Entries.of(other.writing), is_from_shelf: true)
  turntable.set_upright()
}

fn replace_writing(next: Entries, is_from_shelf: Bool = false) {
  if not @is_writing_from_shelf and @entries.loses_text_to(next) { offer_undo(copy @entries) }
  (@entries, @is_writing_from_shelf) = (next, is_from_shelf)
}

// The notice has the only copy of that writing, so it stays until it's dismissed.
action offer_undo(replaced: Entries) {
  overlap if running

  if await toasts.show_with_button("Your writing was replaced.", "Undo", duration: 0s) {
    replace_writing(replaced)
  }
}

pub fn set_lean(position: Size, lean: Lean) {
  @work.tune(position, Tuning { ..@work.current.tunings[position], lean })
  turntable.stop_spinning()
}

pub fn set_way(position: Size, way: WayIndex) {
  @work.tune(position, Tuning { ..@work.current.tunings[position], way })
  turntable.stop_spinning()
}

// One press can replace a lot of sliding, so that's kept as an earlier tuning.
pub fn balance_sliders() {
  claim @work.current == balance.balanced(old @work.current)
  claim @card_style == old @card_style and @entries == old @entries and @typed == old @typed
  claim @work.holds_all_of(old @work)

  @work.switch_to(balance.balanced(@work.current))
  turntable.stop_spinning()
}

pub fn reset() {
  @work.reset()
  turntable.stop_spinning()
}

pub fn bring_back_tuning() {
  @work.bring_back_tuning()
  turntable.stop_spinning()
}

pub fn set_style(chosen: Style) { @card_style = chosen }
