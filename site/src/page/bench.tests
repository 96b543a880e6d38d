import test_tabs { css, open_tab, wait }
import ../card/drawing { Card, Drawing }
import ../card/ink
import ../card/style { Style }
import ../rules/designs { design_of }
import ./helpers { leans, listed_strain, paths }

with test_tabs

test "each tile pairs a letter with the one opposite it, and gives their strain" {
  tab = open_tab("/")
  tab.type(css("#own-partner"), "kiwi")
  tab.click("Try it")
  expect tab.texts(css(".letters")) == ["h/i", "o/w", "m/i", "e/k"]
  expected = [
    listed_strain('h', 'i'), listed_strain('o', 'w'), listed_strain('m', 'i'),
    listed_strain('e', 'k'),
  ]
  expect tab.texts(css(".strain b")) == expected.map(strain => "{strain}")
  expect tab.has_text(css(".tile:nth-child(3) .strain"), "tangled")
  tab.click("away")
  expect tab.texts(css(".tile:nth-child(1) .strain")) == ["natural 0"]
}

test "sliding toward a letter makes it clear, at the other's expense" {
  tab = open_tab("/")
  tab.type("Type a word", "hi")
  tab.type(css("#own-partner"), "in")
  tab.click("Try it")
  tab.type("Lean of shape 1", "0")
  expect tab.texts(css(".tile:nth-child(1) .verdict"))[0] == "clear h"
  expect tab.texts(css(".tile:nth-child(1) .verdict"))[1].starts_with("looks like")
  tab.type("Lean of shape 1", "100")
  expect tab.texts(css(".tile:nth-child(1) .verdict")) == ["looks like u", "clear n"]
  expect tab.attribute("Lean of shape 1", "aria-valuetext") == "0% upright h, 100% turned n"
}

test "the card is drawn with the tuning that the tiles show" {
  tab = open_tab("/")
  tab.type("Lean of shape 2", "15")
  tab.click("Draw shape 2 in way 3")
  tab.click("Draw shape 4 in way 2")
  tab.type("Lean of shape 4", "80")
  expect leans(tab) == ["none", "15", "none", "80"]
  expect tab.attribute("Draw shape 4 in way 2", "aria-pressed") == "true"
  expect tab.texts(css(".strain b"))[3] == "{ways.strain(Pair { upright: :e, turned: :a }, 1)}"

  var expected = design_of("home", "away")
  expected.tune(1, Tuning { way: 2, lean: 15 })
  expected.tune(3, Tuning { way: 1, lean: 80 })
  marks = Drawing.of(Card { design: expected, style: Style {} }).lettering
  expect paths(tab, "#card .lettering") == marks.map(mark => mark.path)
}

test "on the longest word, each tile's controls tune their own shape and no other" {
  set_time_limit(120s)
  tab = open_tab("/")
  tab.type("Type a word", "birthdaycake")
  tab.type(css("#own-partner"), "unforgetting")
  tab.click("Try it")
  var expected = design_of("birthdaycake", "unforgetting")
  for position in 0..12 {
    tuning = Tuning { way: 1 + position % 2, lean: 8 * position + 3 }
    tab.click("Draw shape {position + 1} in way {tuning.way + 1}")
    tab.type("Lean of shape {position + 1}", "{tuning.lean}")
    expected.tune(position, tuning)
    expect leans(tab) == expected.tunings.map(it => "{it.lean}")
  }

  marks = Drawing.of(Card { design: expected, style: Style {} }).lettering
  expect paths(tab, "#card .lettering") == marks.map(mark => mark.path)
}

test "a tile's second view is its first, rotated" {
  tab = open_tab("/")
  (first, second) = (".tile:nth-child(2) .side:first-child", ".tile:nth-child(2) .side:last-child")
  expect paths(tab, first).size >= 2 and paths(tab, first) == paths(tab, second)
  expect tab.attribute(css("{first} svg > g"), "transform") == "rotate(0)"
  expect tab.attribute(css("{second} svg > g"), "transform") == "rotate(180)"
}

test "tuning survives a look at another partner or word, until it's reset" {
  tab = open_tab("/")
  untuned = paths(tab, "#card .lettering")
  expect tab.is_disabled("Reset shapes")
  tab.type("Lean of shape 2", "15")
  tab.click("away")
  expect leans(tab) == ["none", "15", "none", "50"]
  tab.click("Itself")
  expect leans(tab) == List.filled(4, "50")
  tab.click("away")
  tab.type("Type a word", "birthday")
  tab.type("Type a word", "home")
  expect leans(tab) == ["none", "15", "none", "50"]
  tab.click("Reset shapes")
  expect leans(tab) == ["none", "50", "none", "50"] and paths(tab, "#card .lettering") == untuned
}

test "a reset can be taken back" {
  tab = open_tab("/")
  tab.type("Lean of shape 2", "15")
  expect tab.is_disabled("Earlier tuning")
  tab.click("Reset shapes")
  tab.click("Earlier tuning")
  expect leans(tab) == ["none", "15", "none", "50"]
}

test "a perfect match has no slider, until it's drawn in a way that needs one" {
  tab = open_tab("/")
  expect tab.texts(css(".tile:nth-child(1) .perfect")) == ["A perfect match already"]
  tab.click("Draw shape 1 in way 3")
  expect leans(tab) == ["50", "50", "none", "50"]
}

test "resting on another way tells you its strain" {
  tab = open_tab("/")
  tab.hover("Draw shape 4 in way 2")
  wait(1s)
  expect tab.is_visible(
    "Way 2, with a strain of {ways.strain(Pair { upright: :a, turned: :e }, 1)}"
  )
}

fn inked(pair: Pair, tuning: Tuning) -> List<Text> {
  ink.marks(ways.shape(pair, tuning), :quill).map(mark => mark.path)
}

test "a tile draws its shape as it's tuned, and each way at its middle" {
  tab = open_tab("/")
  tab.click("Draw shape 4 in way 3")
  tab.type("Lean of shape 4", "30")
  pair = Pair { upright: :e, turned: :a }
  expect paths(tab, ".tile:nth-child(4) .side:first-child")
    == inked(pair, Tuning { way: 2, lean: 30 })
  for way in 0..3 {
    choice = ".tile:nth-child(4) .ways button:nth-child({way + 1})"
    expect paths(tab, choice) == inked(pair, Tuning { way })
  }
}

test "a meter is full when its reading is beyond doubt" {
  tab = open_tab("/")
  tab.type(css("#own-partner"), "kiwi")
  tab.click("Try it")
  tab.type("Lean of shape 3", "0")
  expect tab.attribute(css(".tile:nth-child(3) .side:first-child .clarity span"), "style")
    == "width: 100%;"
  expect tab.attribute(css(".tile:nth-child(3) .side:last-child .clarity span"), "style")
    == "width: 0%;"
}

test "a meter's word and color change at lengths of 80, 55 and 36" {
  for (longest, shortest, word, color) in [
    (100, 80, "clear", "natural"),
    (79, 55, "fair", "easy"),
    (54, 36, "weak", "strained"),
    (35, 0, "barely", "tangled"),
  ] {
    for length in shortest..=longest {
      expect clarity_of(length).name == word and clarity_of(length).colored_as.name == color
    }
  }
}
