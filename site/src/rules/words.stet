// Letters and words, and how to read them from what someone has typed.
import unicode

pub const min_letters = 2

// More letters than this would be too small to read on a card.
pub const max_letters = 12

pub type Letter =
  | a
  | b
  | c
  | d
  | e
  | f
  | g
  | h
  | i
  | j
  | k
  | l
  | m
  | n
  | o
  | p
  | q
  | r
  | s
  | t
  | u
  | v
  | w
  | x
  | y
  | z

pub type Word = List<Letter> where min_letters <= it.size <= max_letters
pub type WordError = too_short | too_long | not_a_letter(Char)

// Names are common on cards, so an accented letter stands for its plain one.
pub fn letter_for(character: Char) -> Letter? {
  // Unicode takes most accents apart from their letters, but not these.
  match character {
    'đ' | 'Đ' => :d
    'ı' => :i
    'ł' | 'Ł' => :l
    'ø' | 'Ø' => :o
    else => Letter.from_name(unicode.nfd("{character}").first_bytes(1).lower_ascii())
  }
}

// Pasted text can have invisible characters, and accents that follow their letters.
pub fn is_ignored(character: Char) -> Bool {
  unicode.is_default_ignorable(character) or unicode.mark_category(character) is not none
}

// Ignores case, and any spaces around the word.
pub fn parse(text: Str) -> Word {
  var letters = List<Letter>()
  for character in unicode.trim_where(text, it => it.is_space() or is_ignored(it)).chars {
    if is_ignored(character) { continue }
    letters.push(letter_for(character) else fail WordError.not_a_letter(character))
  }

  if letters.size < min_letters { fail WordError.too_short }
  if letters.size > max_letters { fail WordError.too_long }
  letters
}

// Reads a word that the program itself supplies, and so has to be valid.
pub fn known(text: Str) -> Word {
  parse(text) catch _ { panic("a built-in word is invalid") }
}

pub fn spell(word: [Letter]) -> Text {
  claim result.size == word.size
  claim every i, letter in word { Int(result[i]) == Int('a') + Int(letter) }

  word.map(letter => letter.name).join("")
}
