import test_tabs { BrowserTab, becomes_true, css, open_tab, wait }
import ./helpers { greeting_paths, paths }

with test_tabs

// The value of each attribute that has this name, in order.
fn attributes(svg: Str, name: Str) -> List<Text> {
  svg.split_text(" {name}=\"").list()[1..].map(rest => rest.cut('"').0)
}

fn card_paths(tab: BrowserTab) -> List<Text> {
  paths(tab, "#card .corner-words")
    + paths(tab, "#card .greetings")
    + paths(tab, "#card .lettering")
}

test "the pen, the paper and the corners can be changed" {
  tab = open_tab("/")
  expect paths(tab, "#card .corner-words").size > 8
  tab.click("Marker")
  tab.click("Midnight paper")
  tab.click("Words in the corners")
  expect tab.attribute(css("#card .lettering > g"), "transform") == "rotate(-35) scale(1 1)"
  expect tab.attribute(css("#card .paper"), "fill") == "#171c3a"
  expect tab.attribute(css("#card .lettering"), "stroke") == "#f4d68a"
  expect paths(tab, "#card .corner-words").is_empty()
}

test "the SVG has the strokes and colors that are on the page, and is upright" {
  tab = open_tab("/")
  tab.type("Lean of shape 2", "20")
  tab.click("Brush")
  tab.click("Rose paper")
  tab.click("Turn it over")
  wait(2s)
  tab.click("Save SVG")
  file = tab.downloads()[0]
  expect file.name == "home-away.svg"
  expect attributes(file.text(), "d") == card_paths(tab)
  expect attributes(file.text(), "fill")[0] == "#fbdcd9"
  expect attributes(file.text(), "stroke") == ["#b04a62", "#b04a62", "#8c1638"]
  expect attributes(file.text(), "transform") == List.filled(2, "rotate(-35) scale(1 0.6)")
  expect attributes(file.text(), "stroke-width").last()
    == tab.attribute(css("#card .lettering path:last-child"), "stroke-width")
}

test "both SVGs and the shelf have both greetings, in the card's pen and ink" {
  tab = open_tab("/")
  tab.click("Save SVG")
  tab.paste("First greeting", "Welcome")
  tab.paste("Second greeting", "We missed you while you were")
  tab.paste("Message", "Not on the front")
  for button in ["Save SVG", "Save spinning SVG", "Keep on shelf"] { tab.click(button) }
  greetings = greeting_paths("Welcome", "We missed you while you were")
  expect paths(tab, "#card .greetings") == greetings
    and paths(tab, ".shelf .greetings") == greetings
  expect tab.attribute(css("#card .greetings"), "stroke") == "#23203a"
  for file in tab.downloads()[1..] {
    expect attributes(file.text(), "d") == card_paths(tab)
    expect attributes(file.text(), "stroke") == ["#b5432e", "#b5432e", "#23203a"]
  }

  tab.type("First greeting", "")
  tab.type("Second greeting", " ")
  tab.click("Save SVG")
  expect tab.downloads()[3].text() == tab.downloads()[0].text()
}

test "the spinning SVG rotates one drawing" {
  tab = open_tab("/")
  tab.click("Save spinning SVG")
  file = tab.downloads()[0]
  expect file.name == "home-away-spinning.svg"
  expect attributes(file.text(), "d") == card_paths(tab)
  expect attributes(file.text(), "class") == ["spinning"]
  expect file.text().contains("50%, 80% \{ transform: rotate(180deg) }")
}

test "the PNG is named for its words, and is big enough to print" {
  set_time_limit(120s)
  tab = open_tab("/")
  tab.type("Type a word", "ii")
  tab.click("Itself")
  tab.click("Marker")
  tab.click("Save PNG")
  expect becomes_true(10s, () => tab.downloads().size == 1)
  file = tab.downloads()[0]
  expect file.name == "ii-ii.png"
  expect file.body.be32(16) == 2100 and file.body.be32(20) == 1260
}
