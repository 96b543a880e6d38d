import test_tabs { css, open_tab, wait }
import ./helpers { greeting_paths, inside_paths, leans, open_birthday_card, paths, written }

with test_tabs

test "the card has the greetings once they're tidied, and the fields stay as they were typed" {
  tab = open_birthday_card()
  expect paths(tab, "#card .greetings") == greeting_paths("Happy 60th,", "You're 60 - well, well!")
  expect written(tab)[..2] == ["  Happy   60th, ", "You’re 60 - well, well!"]
  expect tab.texts(css(".writing .problem")).join("") == ""
}

test "a 31st character is a mistake, and the card keeps 30" {
  tab = open_tab("/")
  tab.click("Brush")
  tab.paste("Second greeting", "W".repeat(30))
  tab.press_in("Second greeting", "W")
  expect tab.texts(css("#problem-second_greeting"))
    == ["A greeting has room for 30 characters at most."]
  expect paths(tab, "#card .greetings") == greeting_paths("", "W".repeat(30), pen: :brush)
  expect tab.value("Second greeting") == "W".repeat(31)
}

fn paths_for(lines: [Str], pen: Pen) -> List<List<Text>> {
  inside.lines(lines.join("\n"), pen).map(marks => marks.map(mark => mark.path))
}

test "the inside shows the message's lines in the card's pen, and keeps six when a seventh is typed" {
  tab = open_birthday_card()
  tab.click("Marker")
  five = [
    "Dear Mom,",
    "",
    "Sixty years, and you still turn",
    "every day upside down.",
    "Love, Zoe & Sam",
  ]
  expect inside_paths(tab) == paths_for(five, :marker)
  expect tab.attribute(css(".writing figure svg"), "aria-label")
    == "Inside the card: {five.join(" / ")}"

  tab.paste("Message", "\nxo")
  expect tab.texts(css("#problem-message")).join("") == ""
  tab.paste("Message", "\nxo")
  expect tab.texts(css("#problem-message"))
    == ["There's room for 6 lines, counting blank ones and those that wrap."]
  expect inside_paths(tab) == paths_for(five + ["xo"], :marker)
}

test "a left quote gives the same card and link as a plain one, but a double quote is a mistake" {
  (curled, plain) = (open_tab("/"), open_tab("/", browser: "other"))
  curled.paste("First greeting", "Class of ‘27")
  curled.paste("Message", "‘Til we meet again, it’s bye")
  plain.paste("First greeting", "Class of '27")
  plain.paste("Message", "'Til we meet again, it's bye")
  expect curled.texts(css(".writing .problem")).join("") == ""
  expect paths(curled, "#card .greetings") == greeting_paths("Class of '27", "")
  expect inside_paths(curled) == paths_for(["'Til we meet again, it's bye"], :quill)

  curled.click("Copy link")
  plain.click("Copy link")
  sent = curled.copied()?.cut('=').1 else panic("nothing was copied")
  expect plain.copied()?.cut('=').1 == sent

  curled.paste("Second greeting", "“Hi")
  expect curled.texts(css("#problem-second_greeting"))
    == ["The pen can't draw ““”. Use only A to Z, digits and . , ! ? ' & - here."]
}

test "36 characters fit on one line, and 37 are a mistake" {
  tab = open_tab("/")
  expect inside_paths(tab).is_empty()
  tab.paste("Message", "W".repeat(36))
  tab.press_in("Message", "W")
  expect tab.texts(css("#problem-message"))
    == ["A line has room for 36 characters, and can only break at a space."]
  expect tab.count(css("#inside > g")) == 1 and tab.count(css("#inside path")) == 4 * 36
}

test "the longest writing and its mistakes fit a phone" {
  set_time_limit(120s)
  tab = open_tab("/")
  tab.resize(390, 800)
  for field in helpers.fields {
    tab.paste(field, "W".repeat(30))
    tab.paste(field, "W".repeat(300))
  }

  tab.paste("Type a word", "m".repeat(8))
  expect tab.count(css(".writing .problem:not(:empty)")) == 3
  expect not tab.overflows_horizontally(css("html"))
}

test "writing changes no tuning, strain or ranking" {
  tab = open_tab("/")
  tab.type("Lean of shape 2", "20")
  before = tab.texts(css(".tile, .choice, figcaption"))
  for field in helpers.fields { tab.type(field, "Hi") }
  expect tab.texts(css(".tile, .choice, figcaption")) == before
  expect leans(tab) == ["none", "20", "none", "50"]
}

test "the writing stays when the word, the partner or the tuning changes" {
  tab = open_birthday_card()
  (typed, drawn) = (written(tab), paths(tab, "#card .greetings"))
  for button in [
    "Type hello",
    "Itself",
    "Draw shape 2 in way 3",
    "Reset shapes",
    "Earlier tuning",
  ] {
    tab.click(button)
    expect written(tab) == typed and paths(tab, "#card .greetings") == drawn
  }
}

test "the address has the last good writing, and a reload brings it back" {
  tab = open_tab("/")
  tab.type("First greeting", "Hi :)")
  tab.type("Message", "One\n\nTwo;")
  wait(1s)
  tab.reload()
  expect written(tab) == ["Hi", "", "One\n\nTwo"] and tab.is_enabled("Copy link")
}
