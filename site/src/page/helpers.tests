import json
import test_tabs { BrowserTab, css, open_blank_tab, open_tab }
import ../card/code
import ../card/drawing { Card, Drawing }
import ../card/fixtures { writing_of }
import ../card/style { Pen }

const ways_listing: Str = embed "../shapes/ways.txt"

// What the captions say that the two views of the card read.
pub fn readings(tab: BrowserTab) -> List<Text> { tab.texts(css("figcaption b")) }

pub fn captions(tab: BrowserTab) -> List<Text> { tab.texts(css("figcaption")) }

pub fn open_pair(word: Str, partner: Str) -> BrowserTab {
  tab = open_tab("/")
  tab.type("Type a word", word)
  tab.type(css("#own-partner"), partner)
  tab.click("Try it")
  tab
}

// Looks a pair up in the text of ways.txt, without any of the page's own code.
pub fn listed_strain(a: u8, b: u8) -> Int {
  start = "{Char(min(a, b))} {Char(max(a, b))}:"
  line = ways_listing.lines().first_where(line => line.starts_with(start)) else panic("not listed")
  line.cut(',').0.words().list()[4].to_int() else panic("not a number")
}

// The path data of each stroke inside an element.
pub fn paths(tab: BrowserTab, inside: Str) -> List<Text> {
  List.filled_by(tab.count(css("{inside} path")), i => {
    tab.attribute(css("{inside} path:nth-child({i + 1})"), "d") else ""
  })
}

// Each tile's slider, or "none" for a perfect match, which doesn't have one.
pub fn leans(tab: BrowserTab) -> List<Text> {
  List.filled_by(tab.count(css(".tile")), i => {
    slider = "Lean of shape {i + 1}"
    if tab.is_visible(slider) { tab.value(slider) } else { "none" }
  })
}

pub const fields: List<Text> = ["First greeting", "Second greeting", "Message"]

// What's in the three fields for writing.
pub fn written(tab: BrowserTab) -> List<Text> { fields.map(field => tab.value(field)) }

pub const birthday_message =
  "Dear Mom,\n\nSixty years, and you still turn every day upside down.\nLove, Zoë & Sam"

// A card for mom / wow, with both greetings and five lines inside.
pub fn open_birthday_card() -> BrowserTab {
  tab = open_tab("/")
  tab.click("Type mom")
  tab.paste("First greeting", "  Happy   60th, ")
  tab.paste("Second greeting", "You’re 60 - well, well!")
  tab.paste("Message", birthday_message)
  tab
}

// The paths that the card on show should have for these greetings.
pub fn greeting_paths(first: Str, second: Str, pen: Pen = :quill) -> List<Text> {
  card = code.read("no-on-0.50-0.50-{pen.name}-cream-hints") else panic("the code is valid")
  Drawing.of(Card { ..card, writing: writing_of(first, second) }).greetings.map(mark => mark.path)
}

// The paths of each line in the picture of the inside.
pub fn inside_paths(tab: BrowserTab) -> List<List<Text>> {
  List.filled_by(tab.count(css("#inside > g")), i => paths(tab, "#inside > g:nth-child({i + 1})"))
}

// Replaces the shelf with these cards, as another tab might. The first is the newest.
pub fn store_shelf(tab: BrowserTab, codes: List<Text>) {
  tab.store(:local, "shelf", "\{\"codes\":{json.encode(codes)}}")
}

pub const balanced_card = "/?card=home-away-0.50-0.61-0.50-0.64-quill-cream-hints"

pub fn open_on_phone(address: Str) -> BrowserTab {
  tab = open_blank_tab()
  tab.add_touch_screen()
  tab.resize(390, 844)
  tab.visit(address)
  tab
}
