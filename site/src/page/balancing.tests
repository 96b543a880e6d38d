// "Balance" sets all of the card's sliders in one press.
import test_tabs { BrowserTab, css, open_tab, wait }
import ./helpers { captions, greeting_paths, leans, open_pair, paths, written }

with test_tabs

fn balanced_leans(tab: BrowserTab) -> Text {
  tab.click("Balance")
  leans(tab).join(" ")
}

test "it stops the spin, the card and address follow, and the sliders still slide" {
  tab = open_tab("/")
  wait(5s)
  expect tab.is_visible("Stop") and leans(tab) == ["none", "50", "none", "50"]
  expect balanced_leans(tab) == "none 61 none 64"
  wait(5s)
  expect tab.is_visible("Spin")
  expect tab.attribute(css("#card"), "transform") == "rotate(0) scale(1)"
  query = "?card=home-away-0.50-0.61-0.50-0.64-quill-cream-hints"
  expect tab.address().ends_with(query)
  friend = open_tab("/{query}", browser: "friend")
  expect paths(tab, "#card .lettering") == paths(friend, "#card .lettering")

  expect balanced_leans(tab) == "none 61 none 64"
  wait(1s)
  expect tab.address().ends_with(query) and tab.is_disabled("Earlier tuning")
  tab.type("Lean of shape 2", "55")
  expect leans(tab) == ["none", "55", "none", "64"]
}

test "it cures a caption, and changes no strain or ranking" {
  tab = open_pair("thanks", "invent")
  partners = tab.texts(css(".choice"))
  expect captions(tab)[0] == "This way up, it's meant to read thanks, but may look like tuanks"
  expect tab.count(css(".misread")) == 1
  expect balanced_leans(tab) == "50 40 36 51 48 51"
  expect captions(tab)[0] == "This way up, it reads thanks" and tab.count(css(".misread")) == 0
  expect tab.texts(css(".strain b")) == ["34", "57", "18", "50", "59", "54"]
  expect not partners.is_empty() and tab.texts(css(".choice")) == partners
}

test "not everything can be cured" {
  tab = open_pair("emma", "liam")
  expect balanced_leans(tab) == "33 58 50 73"
  expect captions(tab)[0].ends_with("but may look like wmma")
  expect captions(tab)[1].ends_with("but may look like lwam")
  expect balanced_leans(open_pair("liam", "emma")) == "27 50 42 67"
}

test "of two leans that are as good and as far from the middle, the lower wins" {
  expect balanced_leans(open_pair("yay", "yay")) == "25 50 25"
}

test "with no sliders, it can be pressed and changes nothing" {
  tab = open_pair("mom", "wow")
  wait(1s)
  before = (tab.screen(), tab.address(), paths(tab, "#card .lettering"))
  expect tab.is_enabled("Balance") and balanced_leans(tab) == "none none none"
  wait(1s)
  expect (tab.screen(), tab.address(), paths(tab, "#card .lettering")) == before
  expect tab.is_disabled("Earlier tuning") and tab.is_disabled("Reset shapes")
}

test "it works during a mistake, and leaves that, the writing, the pen and the paper" {
  tab = open_pair("merry", "baton")
  tab.click("Brush")
  tab.click("Midnight paper")
  tab.type("First greeting", "Be")
  tab.press_in("Type a word", "!")
  expect balanced_leans(tab) == "38 48 45 52 41"
  expect tab.value("Type a word") == "merry!"
  expect tab.texts(css("#word-problem")) == ["The pen can't draw “!”. Use the letters A to Z."]
  expect tab.count(css(".actions button")) == 6
  for button in tab.texts(css(".actions button")) { expect tab.is_disabled(button) }

  tab.press_in("Type a word", "backspace")
  tab.click("Copy link")
  sent = tab.copied()?.cut('=').1 else panic("nothing was copied")
  expect sent == "merry-baton-0.38-0.48-0.45-0.52-0.41-Be.0A.0A-brush-midnight-hints"
  friend = open_tab("/?card={sent}", browser: "friend")
  expect leans(friend).join(" ") == "38 48 45 52 41" and written(friend) == ["Be", "", ""]
  expect friend.attribute(css("#card .paper"), "fill") == "#171c3a"
  expect paths(friend, "#card .greetings") == greeting_paths("Be", "", pen: :brush)
}

test "it leaves a mistake in the writing as it was typed" {
  tab = open_tab("/")
  tab.type("Message", "Hi :)")
  expect balanced_leans(tab) == "none 61 none 64"
  expect written(tab) == ["", "", "Hi :)"] and tab.is_disabled("Copy link")
}

test "on a phone, twelve letters are balanced and nothing spills sideways" {
  set_time_limit(120s)
  tab = open_pair("congratulate", "perseverance")
  tab.resize(each(390, 340), 800)
  expect balanced_leans(tab) == "59 74 none 61 50 36 47 56 45 48 51 49"
  (bench, button) = (tab.bounding_box(css(".bench")), tab.bounding_box("Balance"))
  expect button.x >= bench.x and button.x + button.width <= bench.x + bench.width
  expect not tab.overflows_horizontally(css("html"))
}

test "tuning that it replaces can be brought back, even after a second press" {
  tab = open_tab("/")
  tab.type("Lean of shape 2", "15")
  tab.click("Balance")
  expect balanced_leans(tab) == "none 61 none 64"
  tab.click("Earlier tuning")
  expect leans(tab) == ["none", "15", "none", "50"]
}

test "a balanced card is remembered, and a new one starts in the middle" {
  tab = open_tab("/")
  tab.click("Balance")
  tab.click("Itself")
  expect leans(tab) == List.filled(4, "50")
  tab.click("away")
  expect leans(tab) == ["none", "61", "none", "64"]
  tab.click("Reset shapes")
  expect leans(tab) == ["none", "50", "none", "50"]
}

// What the first tile's meters show: how many say "looks like", and the shorter one's length.
fn meters_on_show(tab: BrowserTab) -> (Int, Int) {
  lengths = ["first", "last"].map(side => {
    style = tab.attribute(css(".tile:first-child .side:{side}-child .clarity span"), "style")
    style?.cut(' ').1?.cut('%').0.to_int() else panic("a meter has a width")
  })

  verdicts = tab.texts(css(".tile:first-child .verdict"))
  (verdicts.count(verdict => verdict.starts_with("looks like")), min(lengths[0], lengths[1]))
}

// A slow, plain model, which knows only what the page shows. It works outward from the middle, the
// lower side first, and only moves for better meters.
fn hunt_by_hand(tab: BrowserTab) -> Int {
  var best = 50, fewest = 3, longest = 0
  for distance in 0..=25 {
    for lean in [50 - distance, 50 + distance] {
      tab.type("Lean of shape 1", "{lean}")
      (misread, shorter) = meters_on_show(tab)
      if misread < fewest or (misread == fewest and shorter > longest) {
        (best, fewest, longest) = (lean, misread, shorter)
      }
    }
  }

  best
}

test "in each way, it finds the lean that a hunt along the slider would, and keeps that way" {
  set_time_limit(120s)
  (word, partner) = each(("ex", "xm"), ("ax", "xl"), ("kx", "xt"), ("yx", "xy"))
  way = each(0..3)
  tab = open_tab("/?card={word}-{partner}-{way}.50-0.50-quill-cream-hints")
  expected = hunt_by_hand(tab)
  tab.click("Balance")
  expect leans(tab)[0] == "{expected}"
  expect tab.attribute("Draw shape 1 in way {way + 1}", "aria-pressed") == "true"
}

test "a shape with no slider keeps a lean that it got in another way" {
  tab = open_tab("/")
  tab.click("Draw shape 1 in way 3")
  tab.type("Lean of shape 1", "7")
  tab.click("Draw shape 1 in way 1")
  expect balanced_leans(tab) == "none 61 none 64"
  wait(1s)
  expect tab.address().ends_with("?card=home-away-0.7-0.61-0.50-0.64-quill-cream-hints")
}
