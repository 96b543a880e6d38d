// The card that's being worked on.
import router
import widgets/toasts
import ../card/code
import ../card/drawing { Card, Drawing }
import ../card/style { Style }
import ../rules/design { Design, Lean, Tuning, WayIndex }
import ../rules/drafts { Drafts }
import ../rules/entries { WritingEntries }
import ../rules/ranking { Suggestion }
import ../rules/vocabulary
import ../rules/words { Word }
import ../rules/writing { Field, Writing }
import ../shapes/balance
import ../shapes/ways
import ./turntable
import ./wording

var work = Drafts(linked_card()?.design else opening_design())
var card_style = linked_card()?.style else Style {}
pub var writing_entries = WritingEntries.of(linked_card()?.writing else Writing())

pub live card = Card {
  design: @work.current,
  style: @card_style,
  writing: @writing_entries.writing,
}

// While this has a mistake, the card keeps the last good word.
pub var word_entry = entries.for_word(words.spell(@card.design.word))
pub live has_mistake = @word_entry.problem is not none or @writing_entries.has_mistake()

// Writing that's just as a kept card has it can be had again from the shelf.
var is_writing_from_shelf = false

pub live word = @card.design.word
pub live partner = @card.design.partner
pub live suggestions = suggest(@word)
pub live has_earlier_tuning = @work.has_earlier_tuning()
pub live drawing = Drawing.of(@card)

fn linked_card() -> Card? { code.read(try router.query("card")) }

fn opening_design() -> Design {
  Design.of(words.known("home"), words.known("away")) else panic("the words have the same length")
}

fn suggest(word: Word) -> List<Suggestion> {
  ranking.rank(ways.strain_table, word, vocabulary.of_length(word.size))
}

// While a field shows a mistake, the card on show isn't one that was asked for.
pub fn card_to_save() -> Card? {
  claim (result is none)
    == (@word_entry.problem is not none
      or any field: Field { @writing_entries.entry(field).problem is not none })
  claim if result is some(given) { given == @card }

  if @has_mistake { none } else { @card }
}

pub fn what_to_fix() -> Text { wording.what_to_fix(@word_entry, @word, @writing_entries) }

pub fn type_word(text: Str) {
  @word_entry = entries.for_word(text)
  new_word = words.parse(text) catch _ { return }
  if new_word == @word { return }
  new_partner = @work.last_partner(new_word) else suggest(new_word)[0].partner
  _ = take_up(new_word, new_partner)
}

pub fn write(field: Field, text: Str) {
  @writing_entries.enter(field, text)
  @is_writing_from_shelf = false
  turntable.stop_spinning()
}

// Returns false, and changes nothing, if the partner's length isn't the word's.
pub fn try_partner(new_partner: Word) -> Bool { take_up(copy @word, new_partner) }

fn take_up(new_word: Word, new_partner: Word) -> Bool {
  fresh = Design.of(new_word, new_partner) else return false
  @work.return_to(fresh)
  turntable.set_upright()
  true
}

pub fn open(other: Card) {
  @work.switch_to(other.design)
  @card_style = other.style
  @word_entry = entries.for_word(words.spell(other.design.word))
  replace_writing(WritingEntries.of(other.writing), is_from_shelf: true)
  turntable.set_upright()
}

fn replace_writing(next: WritingEntries, is_from_shelf: Bool = false) {
  if not @is_writing_from_shelf and @writing_entries.loses_text_to(next) {
    offer_undo(copy @writing_entries)
  }

  (@writing_entries, @is_writing_from_shelf) = (next, is_from_shelf)
}

// The notice has the only copy of that writing, so it stays until it's dismissed.
action offer_undo(replaced: WritingEntries) {
  overlap if running

  if await toasts.show_with_button("Your writing was replaced.", "Undo", duration: 0s) {
    replace_writing(replaced)
  }
}

pub fn set_lean(position: Size, lean: Lean) {
  @work.tune(position, Tuning { ..@work.current.tunings[position], lean })
  turntable.stop_spinning()
}

pub fn set_way(position: Size, way: WayIndex) {
  @work.tune(position, Tuning { ..@work.current.tunings[position], way })
  turntable.stop_spinning()
}

// One press can replace a lot of sliding, so that's kept as an earlier tuning.
pub fn balance_sliders() {
  claim @work.current == balance.balanced(old @work.current)
  claim @card_style == old @card_style
  claim @word_entry == old @word_entry and @writing_entries == old @writing_entries
  claim @work.holds_all_of(old @work)

  @work.switch_to(balance.balanced(@work.current))
  turntable.stop_spinning()
}

pub fn reset() {
  @work.reset()
  turntable.stop_spinning()
}

pub fn bring_back_tuning() {
  @work.bring_back_tuning()
  turntable.stop_spinning()
}

pub fn set_style(chosen: Style) { @card_style = chosen }
