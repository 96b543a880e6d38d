import test_tabs { css, open_tab, wait }

with test_tabs

test "the page opens on a finished example" {
  tab = open_tab("/")
  expect tab.value("Type a word") == "home"
  expect tab.texts(css("figcaption b")) == ["home", "away"]
}

test "the card in README.md is made as it says" {
  tab = open_tab("/")
  tab.type("Type a word", "hello")
  expect tab.texts(css("figcaption b")) == ["hello", "alley"]
  expect tab.value("Lean of shape 5") == "50" and tab.texts(css(".verdict")).last() == "fair a"
  tab.click("Balance")
  expect tab.value("Lean of shape 5") == "61" and tab.texts(css(".verdict")).last() == "clear a"
  tab.type("First greeting", "Just saying")
  tab.type("Second greeting", "See you at the bowling")
  tab.type("Message", "Saturday at seven. Bring socks!")
  tab.click("Brush")
  tab.click("Rose paper")
  wait(1s)
  writing = "Just_saying.0ASee_you_at_the_bowling.0ASaturday_at_seven.2E_Bring_socks.21"
  expect tab.address() == "/?card=hello-alley-0.50-0.50-0.50-0.50-0.61-{writing}-brush-rose-hints"
  expect tab.is_enabled("Print card")
}

test "a new word gets its best partner" {
  tab = open_tab("/")
  tab.type("Type a word", " Sumo ")
  expect tab.texts(css("figcaption b")) == ["sumo", "owns"]
}

test "a mistake is explained, and the card keeps the last word that was typed on the way" {
  tab = open_tab("/")
  for (typed, kept, message) in [
    ("", "home", "Type at least 2 letters."),
    (
      "thank you",
      "thank",
      "Use just one word, with no spaces. Put the rest in a greeting, in step 4.",
    ),
    (
      "get\u{a0}well",
      "get",
      "Use just one word, with no spaces. Put the rest in a greeting, in step 4.",
    ),
    ("no1", "no", "The pen can't draw “1”. Use the letters A to Z."),
    ("congratulations", "congratulati", "A card has room for 12 letters at most."),
  ] {
    tab.type("Type a word", typed)
    expect tab.texts(css("#word-problem")) == [message]
    expect tab.texts(css(".near b")) == [kept]
  }

  tab.type("Type a word", "noon")
  expect not tab.is_visible("A card has room for 12 letters at most.")
}

test "an example is typed for you" {
  tab = open_tab("/")
  tab.click("Type mom")
  expect tab.value("Type a word") == "mom"
  expect tab.texts(css("figcaption b")) == ["mom", "wow"]
}

test "the longest word fits a phone, and stays inside the card's border with every pen" {
  set_time_limit(120s)
  tab = open_tab("/")
  tab.resize(340, 700)
  tab.type("Type a word", "wmwmwmwmwmwm")
  tab.click("Keep on shelf")
  expect not tab.overflows_horizontally(css("html"))
  for pen in ["Quill", "Brush", "Marker"] {
    tab.click(pen)
    paper = tab.bounding_box(css("#card .paper"))
    first = tab.bounding_box(css("#card .lettering path:first-child"))
    last = tab.bounding_box(css("#card .lettering path:last-child"))
    expect first.x > paper.x + 8.0 and last.x + last.width < paper.x + paper.width - 8.0
  }
}

test "nothing that someone does at random breaks the page" {
  set_time_limit(120s)
  tab = open_tab("/")
  tab.run_random_steps(60)
}
