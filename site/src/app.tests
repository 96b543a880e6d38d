import test_tabs { css, open_tab }

with test_tabs

test "the page opens on a finished example" {
  tab = open_tab("/")
  expect tab.value("Type a word") == "home"
  expect tab.texts(css("figcaption b")) == ["home", "away"]
}

test "a new word gets its best partner" {
  tab = open_tab("/")
  tab.type("Type a word", " Sumo ")
  expect tab.texts(css("figcaption b")) == ["sumo", "owns"]
}

test "a mistake is explained, and the card keeps the last word that was typed on the way" {
  tab = open_tab("/")
  for (typed, kept, message) in [
    ("", "home", "Type at least 2 letters."),
    ("thank you", "thank", "Use just one word, with no spaces."),
    ("no1", "no", "The pen can't draw “1”. Use the letters A to Z."),
    ("congratulations", "congratulati", "A card has room for 12 letters at most."),
  ] {
    tab.type("Type a word", typed)
    expect tab.texts(css("#word-problem")) == [message]
    expect tab.texts(css(".near b")) == [kept]
  }

  tab.type("Type a word", "noon")
  expect not tab.is_visible("A card has room for 12 letters at most.")
}
