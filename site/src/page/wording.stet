// What the page says about mistakes, and the other words that several views share.
import ../rules/entries { Entry, WritingEntries }
import ../rules/words { Word, WordError, max_letters, min_letters, spell }
import ../rules/writing { Field, WritingError, max_greeting, max_line, max_lines }

pub table label(field: Field) -> Str {
  :first_greeting  => "First greeting"
  :second_greeting => "Second greeting"
  :message         => "Message"
}

// Some writing as a screen reader gets it, with a slash wherever a printed line ends.
pub fn spoken(text: Str) -> Text { writing.lines_of(text).join(" / ") }

// This is all that's said when a partner isn't a word.
pub fn why_not_a_word(problem: WordError) -> Text {
  match problem {
    :too_short => "Type at least {min_letters} letters."
    :too_long => "A card has room for {max_letters} letters at most."
    :not_a_letter(character) if character.is_space() => "Use just one word, with no spaces."
    :not_a_letter(character) => "The pen can't draw “{character}”. Use the letters A to Z."
  }
}

pub fn partner_of_wrong_length(partner: Word, word: Word) -> Text {
  "“{spell(partner)}” has {partner.size} letters, and a partner for “{spell(word)}” needs {word.size}."
}

// A phrase in the word's own field is probably meant for a greeting, so this adds where to put it.
pub fn mistake_in_word(problem: WordError) -> Text {
  is_phrase = problem is :not_a_letter(character) and character.is_space()
  if is_phrase {
    "{why_not_a_word(problem)} Put the rest in a greeting, in step 4."
  } else {
    why_not_a_word(problem)
  }
}

pub fn mistake_in_writing(problem: WritingError) -> Text {
  match problem {
    :cannot_draw(character) =>
      "The pen can't draw “{character}”. Use only A to Z, digits and . , ! ? ' & - here."
    :long_greeting => "A greeting has room for {max_greeting} characters at most."
    :long_run => "A line has room for {max_line} characters, and can only break at a space."
    :too_many_lines =>
      "There's room for {max_lines} lines, counting blank ones and those that wrap."
  }
}

// Names each field that's wrong, in the page's order, and says why.
pub fn what_to_fix(
  word_entry: Entry<WordError>,
  on_card: Word,
  writing_entries: WritingEntries,
) -> Text {
  var mistakes = List<Text>()
  if word_entry.problem is some(problem) {
    kept = "The card still says “{spell(on_card)}”."
    mistakes.push("the word in step 1. {mistake_in_word(problem)} {kept}")
  }

  for field in Field.all {
    problem = writing_entries.entry(field).problem else continue
    mistakes.push("the {label(field).lower_ascii()} in step 4. {mistake_in_writing(problem)}")
  }

  "To save, fix {mistakes.join(" Also fix ")}"
}
