expect parse("home") == [:h, :o, :m, :e]
expect spell(parse("  HoMe ")) == "home"
expect spell(parse("Zoë")) == "zoe"
expect spell(parse("ÉLOÏSE")) == "eloise"
expect spell(parse("Zoe\u{308}")) == "zoe"
expect spell(parse("Miloš")) == "milos"
expect spell(parse("Michał")) == "michal"
expect spell(parse("love\u{a0}")) == "love"
expect spell(parse("\u{202a}Anna\u{202c}")) == "anna"
expect spell(parse("hi")) == "hi"
expect spell(parse("congratulate")) == "congratulate"

expect parse("") fails WordError.too_short
expect parse("é") fails WordError.too_short
expect parse("congratulated") fails WordError.too_long
expect parse("r2d2") fails WordError.not_a_letter('2')
expect parse("thank you") fails WordError.not_a_letter(' ')
expect parse("hi🎂") fails WordError.not_a_letter('🎂')

test "a word reads back as it's spelled" (word: Word) { expect parse(spell(word)) == word }
