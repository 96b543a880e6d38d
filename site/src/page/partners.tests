import test_tabs { BrowserTab, css, open_tab }
import ../card/ink
import ../rules/designs { design_of }
import ./helpers { listed_strain, paths, readings }

with test_tabs

const vocabulary_listing: Str = embed "../rules/vocabulary.txt"

fn expected_ranking(word: Str) -> List<(Int, Int, Text)> {
  var rows = List<(Int, Int, Text)>()
  for other in vocabulary_listing.words() {
    if other.size != word.size { continue }
    strains = List.filled_by(word.size, i => listed_strain(word[i], other[word.size - 1 - i]))
    rows.push((strains.max() else 0, strains.sum(), other))
  }

  rows.sorted()
}

test "partners are listed by their worst pair" {
  word = each("joy", "thankfulness")
  tab = open_tab("/")
  tab.type("Type a word", word)
  expected = expected_ranking(word)
  expect tab.has_text(css(".summary"), "{expected.size} words are as long as “{word}”.")
  expect tab.texts(css(".choice .name")) == expected[..12].map(row => row.2)
  tab.click("Show more")
  expect tab.texts(css(".choice .name")) == expected[..24].map(row => row.2)
  expect tab.texts(css(".worst b")) == expected[..24].map(row => "{row.0}")
}

test "partners that tie on their worst pair and their total are listed alphabetically" {
  tab = open_tab("/")
  tab.type("Type a word", "also")
  (worst, total, _) = expected_ranking("also")[0]
  expect expected_ranking("also")[..2] == [(worst, total, "grin"), (worst, total, "grip")]
  expect tab.texts(css(".choice .name"))[..2] == ["grin", "grip"]
  expect readings(tab) == ["also", "grin"]
}

test "a partner shows its worst pair, and a bar for each of its own letters" {
  tab = open_tab("/")
  expect tab.texts(css("#worst-away")) == ["worst o/a {listed_strain('o', 'a')}"]
  for i, strain in [listed_strain('e', 'a'), 0, listed_strain('o', 'a'), 0] {
    bar = css("[aria-label=away] .bar:nth-child({i + 1})")
    expect tab.attribute(bar, "style") == "height: {strain}%;"
  }
}

test "the list ends when the vocabulary does, and starts over for a new word" {
  tab = open_tab("/")
  tab.type("Type a word", "hi")
  for _ in 0..3 { tab.click("Show more") }
  expect tab.count(css(".choice")) == 40 and not tab.is_visible("Show more")
  tab.type("Type a word", "hill")
  expect tab.count(css(".choice")) == 12
}

test "a chosen partner goes on the card, and comes back with its word" {
  tab = open_tab("/")
  third = tab.texts(css(".choice .name"))[2]
  tab.click(third)
  expect readings(tab) == ["home", third]
  expect tab.texts(css(".choice[aria-pressed=true] .name")) == [third]
  tab.type("Type a word", "homes")
  tab.type("Type a word", "home")
  expect readings(tab) == ["home", third]
}

test "a partner of your own has to be as long as the word" {
  tab = open_tab("/")
  tab.type(css("#own-partner"), "Bob")
  tab.click("Try it")
  expect tab.is_visible("“bob” has 3 letters, and a partner for “home” needs 4.")
  expect readings(tab) == ["home", "away"]
  tab.type(css("#own-partner"), "Noël")
  tab.press("enter")
  expect readings(tab) == ["home", "noel"] and tab.texts(css("#own-problem")).join("") == ""
  tab.click("Itself")
  expect readings(tab) == ["home", "home"]
}

fn reason(tab: BrowserTab) -> Text { tab.texts(css("#own-problem")).join("") }

test "a refused partner's reason has no advice on greetings, and goes with typing or a new word" {
  tab = open_tab("/")
  tab.type(css("#own-partner"), "to me")
  tab.click("Try it")
  expect reason(tab) == "Use just one word, with no spaces."
  tab.type(css("#own-partner"), "bob")
  expect reason(tab) == ""
  tab.click("Try it")
  expect reason(tab) == "“bob” has 3 letters, and a partner for “home” needs 4."
  tab.click("Type mom")
  expect tab.value(css("#own-partner")) == "" and reason(tab) == ""
  expect readings(tab) == ["mom", "wow"]
}

test "the page admits it when a word has no good partner" {
  tab = open_tab("/")
  expect not tab.has_text(css(".summary"), "Even the best has a tangled pair")
  tab.type("Type a word", "togetherness")
  expect tab.has_text(css(".summary"), "Even the best has a tangled pair")
}

test "a partner's picture is its own lettering, turned over" {
  tab = open_tab("/")
  tab.click("sway")
  marks = ink.marks(drawing.letter_strokes(design_of("home", "sway")), :quill)
  expect paths(tab, "[aria-label=sway]") == marks.map(mark => mark.path)
  expect tab.attribute(css("[aria-label=sway] svg > g"), "transform") == "rotate(180)"
}
