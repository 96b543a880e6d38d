// Nothing is saved, copied or kept while the word's field shows a mistake.
import test_tabs { BrowserTab, css, open_tab }

with test_tabs

test "a word that's too long doesn't give a file for its first twelve letters" {
  tab = open_tab("/")
  tab.type("Type a word", "congratulations")
  tab.press_in("Save SVG", "enter")
  expect tab.downloads().map(file => file.name).is_empty()
}

// What might be put in the field, and the word that it asks for, if it's a word at all.
table Entry    | typed: Str      | word: Str? {
  plain        | "home"          | "home"
  shortest     | "no"            | "no"
  longest      | "congratulate"  | "congratulate"
  untidy       | " Zoë "         | "zoe"
  empty        | ""              | none
  blank        | "  "            | none
  too_short    | "h"             | none
  too_long     | "congratulates" | none
  two_words    | "to me"         | none
  not_a_letter | "home!"         | none
}

type Step = enter(Entry) | example | open_kept | try_itself | refused_partner | tune | restyle

// Returns the word that the field asks for afterward.
fn take_step(tab: BrowserTab, step: Step, asked_for: Text?) -> Text? {
  match step {
    :enter(entry) => tab.type("Type a word", entry.typed)
    :example => tab.click("Type mom")
    :open_kept => tab.click("Open up / dn")
    :try_itself => tab.click("Itself")
    :refused_partner => {
      tab.type("Or a partner of your own, such as a name", "?")
      tab.click("Try it")
    }
    :tune => tab.click("Draw shape 2 in way 3")
    :restyle => tab.click("Rose paper")
  }

  match step {
    :enter(entry) => entry.word
    :example => "mom"
    :open_kept => "up"
    else => asked_for
  }
}

// Presses the buttons, and returns the word of each card that came out. The PNG is left to the
// tests below, since it needs Chromium.
fn words_let_out(tab: BrowserTab) -> List<Text> {
  earlier_files = tab.downloads().size
  tab.set_clipboard("")
  tab.store(:local, "shelf", `{"codes":[]}`)
  for button in ["Save SVG", "Save spinning SVG", "Copy link", "Keep on shelf"] {
    tab.click(button)
  }

  var names = tab.downloads()[earlier_files..].map(file => file.name)
  if (tab.copied() else "").cut('=').1 is some(card_code) { names.push(card_code) }
  names.append(tab.texts(css(".shelf .name")).map(name => name.replace(" / ", "-")))
  names.map(name => name.cut('-').0)
}

test "after any steps, each button gives a card for the word in the field, or else nothing" (
  steps: [Step; 4],
) {
  set_time_limit(120s)
  tab = open_tab("/")
  var asked_for: Text? = "home"
  for step in steps {
    tab.store(:local, "shelf", `{"codes":["up-dn-0.50-0.50-quill-cream-hints"]}`)
    asked_for = take_step(tab, step, asked_for)
    expect words_let_out(tab) == if asked_for is some(word) { List.filled(4, word) } else { [] }
  }
}
