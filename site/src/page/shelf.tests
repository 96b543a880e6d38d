import test_tabs { BrowserTab, css, open_tab, wait }
import ../card/fixtures { writing_from }
import ./helpers {
  greeting_paths, inside_paths, leans, open_birthday_card, open_on_phone, paths, readings,
  store_shelf, written,
}

with test_tabs

fn names(tab: BrowserTab) -> List<Text> { tab.texts(css(".shelf .name")) }

fn keep(tab: BrowserTab, word: Str) {
  tab.type("Type a word", word)
  tab.click("Keep on shelf")
}

test "a kept card is there on a later visit, just as it was" {
  tab = open_tab("/")
  expect tab.has_text(css(".shelf"), "will wait for you here")
  tab.type("Lean of shape 2", "10")
  tab.click("Rose paper")
  tab.click("Keep on shelf")
  lettering = paths(tab, "#card .lettering")
  expect paths(tab, ".shelf .lettering") == lettering

  later = open_tab("/")
  later.type("Type a word", "hello there")
  later.click("Open home / away")
  expect later.value("Type a word") == "home" and readings(later) == ["home", "away"]
  expect leans(later) == ["none", "10", "none", "50"]
    and paths(later, "#card .lettering") == lettering
  expect later.attribute(css("#card .paper"), "fill") == "#fbdcd9"
}

// Browsers already have shelves in this form, so it's spelled out here, with no helper.
test "the shelf is stored as its cards' codes in JSON, with the newest first" {
  tab = open_tab("/")
  tab.store(:local, "shelf", `{"codes":["no-on-quill-cream-hints-0.50-0.50"]}`)
  expect names(tab) == ["no / on"]
  keep(tab, "mom")
  expect tab.stored(:local, "shelf")
    == `{"codes":["mom-wow-0.50-0.50-0.50-quill-cream-hints","no-on-quill-cream-hints-0.50-0.50"]}`
}

test "a card is kept once, but a retuned one is another card" {
  tab = open_tab("/")
  tab.double_click("Keep on shelf")
  expect names(tab) == ["home / away"] and tab.is_visible("On your shelf")
  tab.type("Lean of shape 2", "10")
  tab.click("Keep on shelf")
  expect names(tab) == ["home / away", "home / away"]
}

test "a removed card can be put back in its place" {
  tab = open_tab("/")
  for word in ["home", "sumo", "noon"] { keep(tab, word) }
  tab.click("Remove sumo / owns")
  expect names(tab) == ["noon / noon", "home / away"]
  tab.click("Undo")
  expect names(tab) == ["noon / noon", "sumo / owns", "home / away"]
}

test "two tabs share the shelf, and neither loses the other's cards" {
  (first, second) = (open_tab("/"), open_tab("/"))
  keep(first, "sumo")
  keep(second, "noon")
  first.click("Remove sumo / owns")
  keep(second, "sumo")
  first.click("Undo")
  wait(1s)
  expect names(first) == ["sumo / owns", "noon / noon"] and names(second) == names(first)
}

test "a card that couldn't be stored isn't called kept" {
  tab = open_tab("/")
  tab.set_storage_full(true)
  tab.click("Keep on shelf")
  expect not tab.is_visible("On your shelf")
  expect tab.is_visible("This browser couldn't store the shelf. Save a file instead.")
  tab.set_storage_full(false)
  tab.click("Keep on shelf")
  expect tab.is_visible("On your shelf") and names(open_tab("/")) == ["home / away"]
}

test "a damaged card on the shelf doesn't hide the others" {
  tab = open_tab("/")
  store_shelf(tab, ["nonsense", "no-on-quill-cream-hints-0.50-0.50"])
  expect names(tab) == ["no / on"]
}

test "opening a kept card doesn't lose the tuning that's been done since it was kept" {
  goes_elsewhere_first = each(false, true)
  tab = open_tab("/")
  tab.click("Keep on shelf")
  tab.type("Lean of shape 2", "10")
  tab.click("Draw shape 4 in way 3")
  tuned = paths(tab, "#card .lettering")
  if goes_elsewhere_first { tab.type("Type a word", "sumo") }
  tab.click("Open home / away")
  expect leans(tab) == ["none", "50", "none", "50"]
  tab.click("Earlier tuning")
  expect leans(tab) == ["none", "10", "none", "50"] and paths(tab, "#card .lettering") == tuned
}

test "a card that was kept under its older code isn't kept twice, and can be removed and put back" {
  tab = open_tab("/")
  store_shelf(tab, ["home-away-quill-cream-hints-0.50-0.50-0.50-0.50"])
  expect tab.is_visible("On your shelf")
  tab.click("Remove home / away")
  expect names(tab).is_empty()
  tab.click("Undo")
  expect names(tab) == ["home / away"] and tab.is_visible("On your shelf")
}

// The shelf has the newest card first.
fn open_kept(tab: BrowserTab, place: Int) {
  tab.click(css(".shelf li:nth-child({place}) .picture"))
}

fn open_with_two_welcomes() -> BrowserTab {
  tab = open_tab("/")
  for greeting in ["Welcome", "Welcome!"] {
    tab.type("First greeting", greeting)
    tab.click("Keep on shelf")
  }

  tab
}

test "cards that differ only in writing are both kept, and Undo brings back what one replaces" {
  tab = open_with_two_welcomes()
  expect names(tab) == ["home / away", "home / away"]
  tab.type("Type a word", "mom")
  tab.type("Message", "See you soon")
  expect written(tab) == ["Welcome!", "", "See you soon"]
  open_kept(tab, 2)
  expect written(tab) == ["Welcome", "", ""] and inside_paths(tab).is_empty()
  tab.click("Undo")
  expect written(tab) == ["Welcome!", "", "See you soon"] and readings(tab) == ["home", "away"]
  expect paths(tab, "#card .greetings") == greeting_paths("Welcome!", "")
  expect not tab.is_visible("Undo")
}

test "a kept card brings back all of its writing, and another message makes another card" {
  tab = open_birthday_card()
  tab.click("Keep on shelf")
  later = open_tab("/")
  open_kept(later, 1)
  expect paths(later, "#card .greetings") == paths(tab, "#card .greetings")
  expect inside_paths(later) == inside_paths(tab) and later.is_visible("On your shelf")
  later.press_in("Message", "!")
  later.click("Keep on shelf")
  expect names(later) == ["mom / wow", "mom / wow"]
}

test "Undo is offered only for writing that would be lost, and waits while other cards are opened" {
  tab = open_with_two_welcomes()
  open_kept(tab, 1)
  open_kept(tab, 2)
  expect not tab.is_visible("Undo")

  tab.type("Second greeting", "Hi :)")
  open_kept(tab, 2)
  expect written(tab) == ["Welcome", "", ""] and tab.is_enabled("Copy link")
  wait(5m)
  open_kept(tab, 1)
  tab.click("Undo")
  expect written(tab) == ["Welcome", "Hi :)", ""] and tab.is_disabled("Copy link")
  expect paths(tab, "#card .greetings") == greeting_paths("Welcome", "Hi")
}

test "Undo brings back writing from before a reload, and doesn't lose what was typed meanwhile" {
  tab = open_with_two_welcomes()
  tab.type("Message", "Earlier")
  wait(1s)
  tab.reload()
  open_kept(tab, 2)
  tab.type("Message", "Later")
  tab.click("Undo")
  expect written(tab) == ["Welcome!", "", "Earlier"]
  tab.click("Undo")
  expect written(tab) == ["Welcome", "", "Later"]
}

// What a screen reader calls each kept card's Open button. Its Remove button has to match.
fn spoken(tab: BrowserTab) -> List<Text> {
  List.filled_by(names(tab).size, i => {
    row = ".shelf li:nth-child({i + 1})"
    name = tab.name_of(css("{row} .picture"))
    expect tab.name_of(css("{row} .icon")) == "Remove{name.strip_prefix("Open") else ""}"
    name
  })
}

fn keep_writing(tab: BrowserTab, texts: [Str]) {
  for i, text in texts {
    tab.type(helpers.fields[i], "")
    if text != "" { tab.paste(helpers.fields[i], text) }
  }

  tab.click("Keep on shelf")
}

test "kept cards show and say their messages, so the right one is removed" {
  tab = open_tab("/")
  for message in ["", "For Ann", "For Bob"] { keep_writing(tab, ["", "", message]) }
  for _ in 0..2 {
    expect tab.texts(css(".shelf li"))
      == ["home / away For Bob", "home / away For Ann", "home / away"]
    expect spoken(tab) == [
      "Open home / away, message: For Bob",
      "Open home / away, message: For Ann",
      "Open home / away",
    ]
    tab.reload()
  }

  tab.click("Remove home / away, message: For Ann")
  expect spoken(tab) == ["Open home / away, message: For Bob", "Open home / away"]
}

test "a kept card shows its printed lines, and says its greetings before them" {
  tab = open_tab("/")
  message = "Happy birthday, and many happy returns of the day\nLove, Ann"
  keep_writing(tab, ["Come", "Don't go", message])
  expect tab.texts(css(".shelf .line"))
    == ["Happy birthday, and many happy", "returns of the day", "Love, Ann"]
  keep_writing(tab, ["", "Come", ""])
  expect spoken(tab) == [
    "Open home / away, second greeting: Come",
    "Open home / away, first greeting: Come, second greeting: Don't go, message: Happy birthday, and many happy / returns of the day / Love, Ann",
  ]
}

test "two messages that print alike are spoken alike, and each is opened as it was typed" {
  tab = open_tab("/")
  wrapped = "Happy birthday, and many happy returns of the day"
  broken = "Happy birthday, and many happy\nreturns of the day"
  for message in [wrapped, broken] { keep_writing(tab, ["", "", message]) }
  name = "Open home / away, message: Happy birthday, and many happy / returns of the day"
  expect spoken(tab) == [name, name]
  open_kept(tab, 2)
  expect tab.value("Message") == wrapped
  open_kept(tab, 1)
  expect tab.value("Message") == broken
}

test "on a phone, all of the widest message shows under its card's name" {
  set_time_limit(120s)
  tab = open_on_phone("/")
  lines: List<Text> = List.filled(6, "W".repeat(36))
  keep_writing(tab, ["", "", lines.join("\n")])
  expect tab.texts(css(".shelf .line")) == lines
  expect not tab.overflows_horizontally(css("html, .shelf li, .shelf .line"))
  (name, row) = (tab.bounding_box(css(".shelf .name")), tab.bounding_box(css(".shelf li")))
  var bottom = name.y + name.height
  for line in tab.bounding_boxes(css(".shelf .line")) {
    expect line.y >= bottom - 0.5
    bottom = line.y + line.height
  }

  expect bottom <= row.y + row.height + 0.5
}

// Takes a part off the end of a spoken name. No writing has a colon, so none can pass for a label.
fn take_part(edit name: Text, label: Str) -> Text {
  (start, some(part)) = name.cut_text(", {label}: ") else return ""
  expect part != ""
  found: Text = part
  name.truncate(start.size)
  found
}

test "any kept card's writing can be read back from what's shown and said" (
  first: List<u8>,
  second: List<u8>,
  lines: List<List<u8>>,
) {
  set_time_limit(120s)
  written_card = writing_from(first, second, lines)
  plain = code.read("no-on-0.50-0.50-quill-cream-hints") else panic("the code is valid")
  tab = open_tab("/")
  store_shelf(tab, [code.write(Card { ..plain, writing: written_card })])

  // None of these lines is long enough to wrap on paper, and a blank one is printed too.
  printed = written_card.message.lines().map(line => "{line}")
  expect tab.texts(css(".shelf .line")) == printed
  var name = copy spoken(tab)[0]
  expect take_part(edit name, "message") == printed.join(" / ").replace("  ", " ")
  expect take_part(edit name, "second greeting") == written_card.second_greeting
  expect take_part(edit name, "first greeting") == written_card.first_greeting
  expect name == "Open no / on"
}
