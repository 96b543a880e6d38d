// Nothing is saved, printed, copied or kept while a field shows a mistake.
import test_tabs { BrowserTab, becomes_true, css, open_tab, role, wait }
import ./helpers { fields, greeting_paths, leans, paths, readings, store_shelf }

with test_tabs

const buttons: List<Text> = [
  "Save PNG", "Save SVG", "Save spinning SVG", "Print card", "Copy link", "Keep on shelf",
]

fn note(tab: BrowserTab) -> Text { tab.texts(css("#save-problem")).join("") }
fn file_names(tab: BrowserTab) -> List<Text> { tab.downloads().map(file => file.name) }

// Tries each button with the mouse and the keyboard.
fn expect_to_do_nothing(tab: BrowserTab, labels: [Text]) {
  shelf = tab.stored(:local, "shelf")
  tab.set_clipboard("as it was")
  for button in labels {
    expect tab.is_disabled(button)
    tab.click(button)
    tab.press_in(button, "enter")
    tab.press_in(button, "space")
  }

  wait(1s)
  expect file_names(tab).is_empty() and tab.copied() == "as it was"
  expect tab.stored(:local, "shelf") == shelf
}

test "a word that's too long doesn't give a card for its first twelve letters" {
  tab = open_tab("/")
  tab.type("Type a word", "congratulations")
  expect_to_do_nothing(tab, buttons)
  expect tab.count(css(".shelf li")) == 0

  tab.type("Type a word", "home")
  expect note(tab) == "" and buttons.all(button => tab.is_enabled(button))
  tab.click("Save SVG")
  expect file_names(tab) == ["home-away.svg"]
}

test "a note says what's wrong and which word the card has, to a screen reader too" {
  (typed, reason) = each(
    ("", "Type at least 2 letters. The card still says “home”."),
    ("x", "Type at least 2 letters. The card still says “home”."),
    (
      "thank you",
      "Use just one word, with no spaces. Put the rest in a greeting, in step 4. The card still says “thank”.",
    ),
    ("no1", "The pen can't draw “1”. Use the letters A to Z. The card still says “no”."),
    (
      "congratulations",
      "A card has room for 12 letters at most. The card still says “congratulati”.",
    ),
  )

  tab = open_tab("/")
  tab.type("Type a word", typed)
  expect note(tab) == "To save, fix the word in step 1. {reason}"
  expect tab.texts(role(:status)).has(note(tab))
  for button in buttons {
    expect tab.attribute(button, "aria-describedby") == "save-problem"
  }

  expect_to_do_nothing(tab, buttons)
}

test "on a phone, the note and the buttons fit the screen together" {
  set_time_limit(120s)
  tab = open_tab("/")
  tab.resize(390, 660)
  tab.type("Type a word", "congratulations")
  (text, actions) = (tab.bounding_box(css("#save-problem")), tab.bounding_box(css(".actions")))
  expect text.height > 0.0 and text.y + text.height <= actions.y
  expect actions.y + actions.height - text.y < 330.0
  expect not tab.overflows_horizontally(css("html"))
}

test "tuning from before a mistake and during it is in the link afterward" {
  tab = open_tab("/")
  tab.type("Lean of shape 2", "20")
  tab.press_in("Type a word", "!")
  expect_to_do_nothing(tab, buttons)
  tab.type("Lean of shape 4", "70")
  tab.press_in("Type a word", "backspace")
  tab.click("Copy link")
  query = "?card=home-away-0.50-0.20-0.50-0.70-quill-cream-hints"
  expect (tab.copied() else "").ends_with(query)

  friend = open_tab("/{query}", browser: "friend")
  expect readings(friend) == ["home", "away"] and leans(friend) == ["none", "20", "none", "70"]
}

test "no mistake costs the partner or the tuning, even if it passes through other words" {
  tab = open_tab("/")
  tab.click("sway")
  tab.type("Lean of shape 2", "20")
  tab.click("Draw shape 4 in way 3")
  lettering = paths(tab, "#card .lettering")
  tab.type("Type a word", each("", "h", "home!", "ho me", "homelessnesses", "thank you"))
  tab.type("Type a word", "home")
  expect readings(tab) == ["home", "sway"] and paths(tab, "#card .lettering") == lettering
}

test "during a mistake the card can be turned, tuned and restyled, and the address follows it" {
  tab = open_tab("/")
  tab.type("Type a word", "home!")
  tab.type("Lean of shape 4", "70")
  tab.click("Moss paper")
  tab.click("Turn it over")
  wait(2s)
  expect readings(tab) == ["away", "home"]
  expect tab.attribute(css("#card .paper"), "fill") == "#1f4537"
  expect tab.address().ends_with("?card=home-away-0.50-0.50-0.50-0.70-quill-moss-hints")
}

test "opening a kept card fills an empty field, and the card can be saved again" {
  set_time_limit(120s)
  tab = open_tab("/")
  tab.click("Keep on shelf")
  tab.type("Type a word", "")
  expect_to_do_nothing(tab, buttons[..5])
  tab.click("Open home / away")
  expect tab.value("Type a word") == "home" and note(tab) == ""
  tab.click("Save PNG")
  expect becomes_true(10s, () => file_names(tab) == ["home-away.png"])
}

const no_colon = "The pen can't draw “:”. Use only A to Z, digits and . , ! ? ' & - here."

test "a mistake in a greeting blocks the buttons too, and the note names each field that's wrong" {
  tab = open_tab("/")
  tab.type("Lean of shape 2", "20")
  tab.type("First greeting", "Hi :)")
  expect tab.texts(css("#problem-first_greeting")) == [no_colon]
  expect paths(tab, "#card .greetings") == greeting_paths("Hi", "")
  expect note(tab) == "To save, fix the first greeting in step 4. {no_colon}"
  expect_to_do_nothing(tab, buttons)

  tab.press_in("Type a word", "!")
  expect note(tab)
    == "To save, fix the word in step 1. The pen can't draw “!”. Use the letters A to Z. "
      + "The card still says “home”. Also fix the first greeting in step 4. {no_colon}"
  tab.type("First greeting", "Hi")
  expect_to_do_nothing(tab, buttons)

  tab.press_in("Type a word", "backspace")
  expect note(tab) == "" and buttons.all(button => tab.is_enabled(button))
  tab.click("Copy link")
  expect (tab.copied() else "").ends_with(
    "home-away-0.50-0.20-0.50-0.50-Hi.0A.0A-quill-cream-hints"
  )
}

test "the note names the mistakes in the page's order, and not in the order they were made" {
  tab = open_tab("/")
  tab.paste("Message", "W".repeat(37))
  tab.paste("Second greeting", "W".repeat(31))
  tab.paste("First greeting", "Hi;")
  tab.type("Type a word", "h")
  expect note(tab)
    == [
      "To save, fix the word in step 1. Type at least 2 letters. The card still says “home”.",
      "Also fix the first greeting in step 4. The pen can't draw “;”.",
      "Use only A to Z, digits and . , ! ? ' & - here.",
      "Also fix the second greeting in step 4. A greeting has room for 30 characters at most.",
      "Also fix the message in step 4.",
      "A line has room for 36 characters, and can only break at a space.",
    ].join(" ")
}

test "a mistake in any of the writing blocks the buttons, whatever is typed in the other fields" {
  wrong = fields[each(0..3)]
  tab = open_tab("/")
  tab.type(wrong, ":")
  for field in fields {
    if field != wrong { tab.type(field, "a") }
  }

  tab.click("Type mom")
  expect note(tab) == "To save, fix the {wrong.lower_ascii()} in step 4. {no_colon}"
  expect tab.attribute(wrong, "aria-invalid") == "true"
  expect_to_do_nothing(tab, buttons)
}

test "a refused partner blocks nothing" {
  tab = open_tab("/")
  tab.type("Or a partner of your own, such as a name", "olivia")
  tab.click("Try it")
  expect tab.is_visible("“olivia” has 6 letters, and a partner for “home” needs 4.")
  expect note(tab) == ""
  tab.click("Save SVG")
  expect file_names(tab) == ["home-away.svg"]
}

test "a mistake doesn't stop a removed card from being put back" {
  tab = open_tab("/")
  tab.click("Keep on shelf")
  tab.type("Type a word", "no1")
  tab.click("Remove home / away")
  tab.click("Undo")
  expect tab.texts(css(".shelf .name")) == ["home / away"]
}

// What might be put in the field, and the word that it asks for, if it's a word at all.
table Entry    | typed: Str      | word: Str? {
  plain        | "home"          | "home"
  shortest     | "no"            | "no"
  longest      | "congratulate"  | "congratulate"
  untidy       | " Zoë "         | "zoe"
  empty        | ""              | none
  blank        | "  "            | none
  too_short    | "h"             | none
  too_long     | "congratulates" | none
  two_words    | "to me"         | none
  not_a_letter | "home!"         | none
}

// What might be done next, and the word that it puts in the field, if any.
table Step        | button: Str             | word: Str? {
  example         | "Type mom"              | "mom"
  open_kept       | "Open up / dn"          | "up"
  other_partner   | "Itself"                | none
  refused_partner | "Try it"                | none
  tune            | "Draw shape 2 in way 3" | none
  restyle         | "Rose paper"            | none
}

// Presses the buttons, and returns the word of each card that came out. The PNG is left to the
// tests above, since it needs Chromium.
fn words_let_out(tab: BrowserTab) -> List<Text> {
  earlier_files = tab.downloads().size
  tab.set_clipboard("")
  store_shelf(tab, [])
  for button in ["Save SVG", "Save spinning SVG", "Copy link", "Keep on shelf"] {
    tab.click(button)
  }

  var names = file_names(tab)[earlier_files..].list()
  if (tab.copied() else "").cut('=').1 is some(card_code) { names.push(card_code) }
  names.append(tab.texts(css(".shelf .name")).map(name => name.replace(" / ", "-")))
  names.map(name => name.cut('-').0)
}

fn from_each_button(word: Str?) -> List<Text> { List.filled(4, "{word else return []}") }

test "after any entry and any step, each button gives a card for the field's word, or nothing" {
  set_time_limit(120s)
  (entry, step) = (Entry.all[each(0..Entry.all.size)], Step.all[each(0..Step.all.size)])
  tab = open_tab("/")
  tab.type("Type a word", entry.typed)
  expect words_let_out(tab) == from_each_button(entry.word)

  store_shelf(tab, ["up-dn-0.50-0.50-quill-cream-hints"])
  tab.click(step.button)
  expect words_let_out(tab) == from_each_button(step.word else entry.word)
}
