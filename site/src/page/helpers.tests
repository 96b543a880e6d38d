import test_tabs { BrowserTab, css }

const ways_listing: Str = embed "../shapes/ways.txt"

// What the captions say that the two views of the card read.
pub fn readings(tab: BrowserTab) -> List<Text> { tab.texts(css("figcaption b")) }

// Looks a pair up in the text of ways.txt, without any of the page's own code.
pub fn listed_strain(a: u8, b: u8) -> Int {
  start = "{Char(min(a, b))} {Char(max(a, b))}:"
  line = ways_listing.lines().first_where(line => line.starts_with(start)) else panic("not listed")
  line.cut(',').0.words().list()[4].to_int() else panic("not a number")
}

// The path data of each stroke inside an element.
pub fn paths(tab: BrowserTab, inside: Str) -> List<Text> {
  List.filled_by(tab.count(css("{inside} path")), i => {
    tab.attribute(css("{inside} path:nth-child({i + 1})"), "d") else ""
  })
}

// Each tile's slider, or "none" for a perfect match, which doesn't have one.
pub fn leans(tab: BrowserTab) -> List<Text> {
  List.filled_by(tab.count(css(".tile")), i => {
    slider = "Lean of shape {i + 1}"
    if tab.is_visible(slider) { tab.value(slider) } else { "none" }
  })
}
