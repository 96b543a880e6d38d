expect parse("home") == [:h, :o, :m, :e]
expect spell(parse("  HoMe ")) == "home"
expect spell(parse("Zoë")) == "zoe"
expect spell(parse("ÉLOÏSE")) == "eloise"
expect spell(parse("Zoe\u{308}")) == "zoe"
expect spell(parse("Miloš")) == "milos"
expect spell(parse("Michał")) == "michal"
expect spell(parse("love\u{a0}")) == "love"
expect spell(parse("\u{202a}Anna\u{202c}")) == "anna"
expect spell(parse("hi")) == "hi"
expect spell(parse("congratulate")) == "congratulate"

expect parse("") fails WordError.too_short
expect parse("é") fails WordError.too_short
expect parse("congratulated") fails WordError.too_long
expect parse("r2d2") fails WordError.not_a_letter('2')
expect parse("thank you") fails WordError.not_a_letter(' ')
expect parse("hi🎂") fails WordError.not_a_letter('🎂')
expect parse("Straße") fails WordError.not_a_letter('ß')
expect parse("йод") fails WordError.not_a_letter('й')
expect parse("e\u{301}") fails WordError.too_short

test "an accented letter is its plain one, whether its accent is joined to it or not" {
  for (plain, spellings) in [
    ("a", "àáâãäåāăąạ"), ("c", "çćč"), ("d", "ďđ"), ("e", "èéêëēėęěễ"), ("g", "ğ"),
    ("i", "ìíîïīıİ"), ("l", "ľł"), ("n", "ñńň"), ("o", "òóôõöøōőơ"), ("r", "ř"), ("s", "śşšș"),
    ("t", "ťț"), ("u", "ùúûüūůűư"), ("w", "ŵ"), ("y", "ýÿ"), ("z", "źżž"),
  ] {
    for character in spellings.chars {
      typed = "{character}x{unicode.upper_char(character)}"
      for form in [typed, unicode.nfd(typed)] { expect spell(parse(form)) == "{plain}x{plain}" }
    }
  }
}

test "a word reads back as it's spelled" (word: Word) { expect parse(spell(word)) == word }
