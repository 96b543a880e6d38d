import codec
import test_tabs { BrowserTab, becomes_true, css, open_tab, wait }
import ../card/code
import ../card/fixtures
import ../card/style { Pen }
import ../shapes/geometry { Point }
import ./helpers { greeting_paths, paths }
import ./png { Picture }

with test_tabs

// A slow, plain model of what a card looks like. Distances are negative inside a line or a shape.

// The points along a mark's path, the radius of its pen, and a box around all of its ink.
data Trail { points: List<Point>, radius: F64, low: Point, high: Point }

fn Trail.of(mark: Mark) -> Trail {
  points = fixtures.points_along(mark)
  radius = mark.width / 2.0
  var low = points[0], high = points[0]
  for point in points {
    low = Point { x: min(low.x, point.x - radius - 2.0), y: min(low.y, point.y - radius - 2.0) }
    high = Point { x: max(high.x, point.x + radius + 2.0), y: max(high.y, point.y + radius + 2.0) }
  }

  Trail { points, radius, low, high }
}

fn distance_to_ink(trails: [Trail], at: Point) -> F64 {
  var least = F64.infinity()
  for trail in trails {
    if not (trail.low.x < at.x < trail.high.x and trail.low.y < at.y < trail.high.y) { continue }
    for i in 1..trail.points.size {
      least =
        min(least, distance_to_segment(trail.points[i - 1], trail.points[i], at) - trail.radius)
    }
  }

  least
}

fn distance_to_segment(from: Point, to: Point, at: Point) -> F64 {
  along = (at.x - from.x) * (to.x - from.x) + (at.y - from.y) * (to.y - from.y)
  from.toward(to, (along / max(from.distance_squared(to), 1e-9)).clamp(0.0, 1.0)).distance(at)
}

// The paper is 700 by 420, and its corners have a radius of 22.
fn distance_to_paper(at: Point) -> F64 {
  (x, y) = (at.x.abs() - 328.0, at.y.abs() - 188.0)
  max(x, 0.0).hypot(max(y, 0.0)) + min(max(x, y), 0.0) - 22.0
}

// The nib is held at -35°, and the marks are stretched across it.
fn under_the_nib(at: Point, pen: Pen) -> Point {
  (sin, cos) = (35.0.to_radians().sin(), 35.0.to_radians().cos())
  Point { x: at.x * cos - at.y * sin, y: (at.x * sin + at.y * cos) / pen.flatness }
}

// `edge` is so near the edge of something that a pixel there may be a mixture.
type Part = lettering | corner_word | border | paper | outside | edge

fn part_at(at: Point, lettering: [Trail], corner_words: [Trail], pen: Pen) -> Part {
  blur = 0.3 + 0.25 / pen.flatness
  for (part, distance, margin) in [
    (Part.lettering, distance_to_ink(lettering, under_the_nib(at, pen)), blur),
    (Part.corner_word, distance_to_ink(corner_words, under_the_nib(at, pen)), blur),
    (Part.border, (distance_to_paper(at) + 14.0).abs() - 0.5, 0.25),
    (Part.paper, distance_to_paper(at), 0.4),
  ] {
    if distance < -margin { return part }
    if distance < margin { return :edge }
  }

  :outside
}

// Where the soft edge of one stroke crosses another, the canvas rounds the ink down a level or two.
fn is_ink(found: Str, ink: Str) -> Bool {
  (a, b) =
    (codec.from_hex(found[1..]) else panic("hex"), codec.from_hex(ink[1..]) else panic("hex"))
  a[3] == 255 and [0, 1, 2].all(channel => 0 <= Int(b[channel]) - Int(a[channel]) <= 2)
}

// Compares one pixel in every 25, and returns how many of each part it found.
fn expect_picture_of(card: Card, picture: Picture) -> Map<Part, Int> {
  drawn = Drawing.of(card)
  (lettering, corner_words) =
    ((drawn.lettering + drawn.greetings).map(Trail.of), drawn.corner_words.map(Trail.of))
  paper = card.style.paper
  var counts = Map<Part, Int>(), wrong = List<Text>()
  for row in 0..1260 {
    // Each row starts at its own offset, so that a thin line can't fall between the columns.
    for column in 7 * row % 25..2100 by 25 {
      at = Point { x: (F64(column) + 0.5) / 3.0 - 350.0, y: (F64(row) + 0.5) / 3.0 - 210.0 }
      part = part_at(at, lettering, corner_words, card.style.pen)
      counts.get_or_insert(part, 0) += 1
      found = picture.color_at(column, row)
      is_right = match part {
        :lettering => is_ink(found, paper.ink)
        :corner_word => is_ink(found, paper.trim)
        :border => found == "{paper.trim}ff"
        :paper => found == "{paper.color}ff"
        :outside => found == "#00000000"
        :edge => true
      }

      if not is_right { wrong.push("{part} at ({column}, {row}) is {found}") }
    }
  }

  expect wrong[..min(wrong.size, 5)] == []
  counts
}

fn save(tab: BrowserTab) -> Picture {
  earlier = tab.downloads().size
  tab.click("Save PNG")
  expect becomes_true(10s, () => tab.downloads().size > earlier)
  png.read(tab.downloads()[earlier].body)
}

fn card_for(text: Str) -> Card { code.read(text) else panic("the code is valid") }

test "the PNG is a picture of the card, with every pen" {
  set_time_limit(120s)
  text = each(
    "home-away-quill-cream-hints-0.50-2.20-0.50-1.85",
    "home-away-0.50-0.50-0.50-0.50-Welcome.0AWe_missed_you_while_you_were.0AInside-marker-rose-hints",
    "ji-fy-brush-midnight-bare-1.70-0.35",
    "birthdaycake-unforgetting-marker-poppy-hints-0.0-1.9-2.18-0.27-1.36-2.45-0.54-1.63-2.72-0.81-1.90-2.100",
  )
  card = card_for(text)
  counts = expect_picture_of(card, save(open_tab("/?card={text}")))
  for part in [Part.lettering, :border, :paper, :outside] { expect (counts.get(part) else 0) > 100 }
  expect ((counts.get(:corner_word) else 0) > 10) == card.style.has_corner_words
  expect (counts.get(:edge) else 0) < 5000
}

test "a second PNG has the latest changes, and is upright though the card is turned over" {
  set_time_limit(120s)
  tab = open_tab("/")
  _ = save(tab)
  tab.type("Lean of shape 2", "100")
  tab.click("Moss paper")
  tab.click("Turn it over")
  wait(2s)
  _ = expect_picture_of(card_for("home-away-quill-moss-hints-0.50-0.100-0.50-0.50"), save(tab))
}

test "the PNG is named for its words, and is big enough to print" {
  set_time_limit(120s)
  tab = open_tab("/")
  tab.type("Type a word", "ii")
  tab.click("Itself")
  tab.click("Marker")
  tab.click("Save PNG")
  expect becomes_true(10s, () => tab.downloads().size == 1)
  file = tab.downloads()[0]
  expect file.name == "ii-ii.png"
  expect file.body.be32(16) == 2100 and file.body.be32(20) == 1260
}

// The value of each attribute that has this name, in order.
fn attributes(svg: Str, name: Str) -> List<Text> {
  svg.split_text(" {name}=\"").list()[1..].map(rest => rest.cut('"').0)
}

fn card_paths(tab: BrowserTab) -> List<Text> {
  paths(tab, "#card .corner-words")
    + paths(tab, "#card .greetings")
    + paths(tab, "#card .lettering")
}

test "the SVG has the strokes and colors that are on the page, and is upright" {
  tab = open_tab("/")
  tab.type("Lean of shape 2", "20")
  tab.click("Brush")
  tab.click("Rose paper")
  tab.click("Turn it over")
  wait(2s)
  tab.click("Save SVG")
  file = tab.downloads()[0]
  expect file.name == "home-away.svg"
  expect attributes(file.text(), "d") == card_paths(tab)
  expect attributes(file.text(), "fill")[0] == "#fbdcd9"
  expect attributes(file.text(), "stroke") == ["#b04a62", "#b04a62", "#8c1638"]
  expect attributes(file.text(), "transform") == List.filled(2, "rotate(-35) scale(1 0.6)")
  expect attributes(file.text(), "stroke-width").last()
    == tab.attribute(css("#card .lettering path:last-child"), "stroke-width")
}

test "both SVGs and the shelf have both greetings, in the card's pen and ink" {
  tab = open_tab("/")
  tab.click("Save SVG")
  tab.paste("First greeting", "Welcome")
  tab.paste("Second greeting", "We missed you while you were")
  tab.paste("Message", "Not on the front")
  for button in ["Save SVG", "Save spinning SVG", "Keep on shelf"] { tab.click(button) }
  greetings = greeting_paths("Welcome", "We missed you while you were")
  expect paths(tab, "#card .greetings") == greetings
    and paths(tab, ".shelf .greetings") == greetings
  expect tab.attribute(css("#card .greetings"), "stroke") == "#23203a"
  for file in tab.downloads()[1..] {
    expect attributes(file.text(), "d") == card_paths(tab)
    expect attributes(file.text(), "stroke") == ["#b5432e", "#b5432e", "#23203a"]
  }

  tab.type("First greeting", "")
  tab.type("Second greeting", " ")
  tab.click("Save SVG")
  expect tab.downloads()[3].text() == tab.downloads()[0].text()
}

test "the spinning SVG rotates one drawing" {
  tab = open_tab("/")
  tab.click("Save spinning SVG")
  file = tab.downloads()[0]
  expect file.name == "home-away-spinning.svg"
  expect attributes(file.text(), "d") == card_paths(tab)
  expect attributes(file.text(), "class") == ["spinning"]
  expect file.text().contains("50%, 80% \{ transform: rotate(180deg) }")
}
