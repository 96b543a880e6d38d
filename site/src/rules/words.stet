// Letters and words, and how to read them from what someone has typed.

pub const min_letters = 2

// More letters than this would be too small to read on a card.
pub const max_letters = 12

pub type Letter =
  | a
  | b
  | c
  | d
  | e
  | f
  | g
  | h
  | i
  | j
  | k
  | l
  | m
  | n
  | o
  | p
  | q
  | r
  | s
  | t
  | u
  | v
  | w
  | x
  | y
  | z

pub type Word = List<Letter> where min_letters <= it.size <= max_letters
pub type WordError = too_short | too_long | not_a_letter(Char)

// Names are common on cards, so an accented letter stands for its plain one.
const accented: List<(Letter, Text)> = [
  (:a, "àáâãäåÀÁÂÃÄÅ"),
  (:c, "çÇ"),
  (:e, "èéêëÈÉÊË"),
  (:i, "ìíîïÌÍÎÏ"),
  (:n, "ñÑ"),
  (:o, "òóôõöøÒÓÔÕÖØ"),
  (:u, "ùúûüÙÚÛÜ"),
  (:y, "ýÿÝŸ"),
]

fn letter_for(character: Char) -> Letter? {
  text = "{character}"
  if Letter.from_name(text.lower_ascii()) is some(letter) { return letter }
  (try accented.first_where(((_, spellings)) => spellings.contains(text))).0
}

// Ignores case, and any spaces around the word.
pub fn parse(text: Str) -> Word {
  var letters = List<Letter>()
  for character in text.trim().chars {
    letters.push(letter_for(character) else fail WordError.not_a_letter(character))
  }

  if letters.size < min_letters { fail WordError.too_short }
  if letters.size > max_letters { fail WordError.too_long }
  letters
}

// Reads a word that the program itself supplies, and so has to be valid.
pub fn known(text: Str) -> Word {
  parse(text) catch _ { panic("a built-in word is invalid") }
}

pub fn spell(word: [Letter]) -> Text {
  claim result.size == word.size
  claim every i, letter in word { Int(result[i]) == Int('a') + Int(letter) }

  word.map(letter => letter.name).join("")
}
