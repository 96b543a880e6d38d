import test_tabs { BrowserTab, css, open_blank_tab, open_tab, wait }
import ./helpers { captions, leans, open_on_phone, open_pair, paths, readings }

with test_tabs

const upright = "rotate(0) scale(1)"
const upside_down = "rotate(180) scale(1)"

fn pose(tab: BrowserTab) -> Text { tab.attribute(css("#card"), "transform") else "" }

fn degrees_turned(tab: BrowserTab) -> F64 {
  pose(tab).cut('(').1?.cut(')').0.to_float() else panic("no angle")
}

test "turning the card rotates its drawing, and doesn't change a stroke" {
  tab = open_tab("/")
  tab.type("Lean of shape 2", "30")
  before = paths(tab, "#card .lettering")
  tab.click("Turn it over")
  wait(2s)
  expect pose(tab) == upside_down and readings(tab) == ["away", "home"]
  expect before.size >= 8 and paths(tab, "#card .lettering") == before
}

test "the turned view has no drawing of its own" {
  tab = open_tab("/")
  expect tab.count(css(".far svg *")) == 1
  expect tab.attribute(css(".far use"), "href") == "#card"
  expect tab.attribute(css(".far use"), "transform") == "rotate(180)"
}

// Partway through a turn, a mirrored card would lean the other way. `point_at` fails unless it hits
// the card, so this finds where the corners really are, whatever the style sheets have done.
test "neither view is a mirror image" {
  set_time_limit(120s)
  tab = open_tab("/")
  tab.click("Turn it over")
  wait(150ms)
  expect 35.0 < degrees_turned(tab) < 70.0
  (sin, cos) = (degrees_turned(tab).to_radians().sin(), degrees_turned(tab).to_radians().cos())
  for (frame, card) in [(css(".near svg"), css("#card")), (css(".far svg"), css(".far use"))] {
    (outer, inner) = (tab.bounding_box(frame), tab.bounding_box(card))
    middle_x = outer.x + outer.width / 2.0 - inner.x
    middle_y = outer.y + outer.height / 2.0 - inner.y
    scale = outer.width / 740.0 * frames.turning_height / (700.0 * sin + 420.0 * cos)
    for (x, y) in [(330.0, 190.0), (330.0, -190.0), (-330.0, 190.0), (-330.0, -190.0)] {
      (across, down) = (x * cos - y * sin, x * sin + y * cos)
      tab.point_at(card, middle_x + scale * across, middle_y + scale * down)
    }
  }
}

test "two quick turns bring the card back upright" {
  tab = open_tab("/")
  tab.click("Turn it over")
  wait(100ms)
  tab.click("Turn it over")
  wait(10s)
  expect pose(tab) == upright and readings(tab) == ["home", "away"]
}

test "the card spins, resting at each reading, until it's stopped" {
  tab = open_tab("/")
  wait(5s)
  expect pose(tab) == upside_down
  wait(2.6s)
  expect pose(tab) == upright
  tab.click("Stop")
  wait(5s)
  expect pose(tab) == upright
  tab.click("Spin")
  wait(2s)
  expect pose(tab) == upside_down
}

test "the card doesn't whirl when someone comes back from another tab" {
  tab = open_tab("/")
  tab.hide()
  wait(10m)
  tab.show()
  wait(100ms)
  expect degrees_turned(tab) < 45.0
}

// One half turn peaks at about 50 degrees in a tenth of a second, and two at once at twice that.
test "however it's been held up, the card goes on spinning half a turn at a time" {
  set_time_limit(120s)
  head_start = each(0s, 2.7s, 4s)
  delay = each(1s, 6s, 1m)
  is_hidden = each(true, false)
  tab = open_tab("/")
  wait(head_start)
  if is_hidden { tab.hide() } else { tab.set_frame_rate(1) }
  wait(delay)
  if is_hidden { tab.show() } else { tab.set_frame_rate(60) }

  var total = 0.0
  for _ in 0..60 {
    before = degrees_turned(tab)
    wait(100ms)
    step = (degrees_turned(tab) - before + 180.0).floor_mod(360.0) - 180.0
    expect step.abs() < 70.0
    total += step
  }

  expect total > 175.0
}

test "tuning stops a spinning card, but leaves one that was turned by hand" {
  tab = open_tab("/")
  wait(5s)
  tab.type("Lean of shape 2", "30")
  wait(5s)
  expect pose(tab) == upright and tab.is_visible("Spin")
  tab.click("Turn it over")
  tab.type("Lean of shape 2", "40")
  wait(2s)
  expect pose(tab) == upside_down
  tab.type("Type a word", "noon")
  wait(2s)
  expect pose(tab) == upright
}

test "a new pen, paper or corners leave the card spinning, but writing stops it" {
  tab = open_tab("/")
  for control in ["Brush", "Moss paper", "Words in the corners"] { tab.click(control) }
  wait(5s)
  expect pose(tab) == upside_down and tab.is_visible("Stop")
  tab.type("Message", "Hi")
  expect tab.is_visible("Spin")
  wait(5s)
  expect pose(tab) == upright
}

test "Balance leaves a card that was turned by hand, and its meters and caption agree" {
  tab = open_tab("/?card=emma-liam-0.50-0.50-0.50-0.50-quill-cream-hints")
  tab.click("Turn it over")
  wait(2s)
  tab.click("Balance")
  wait(2s)
  expect pose(tab) == upside_down and leans(tab) == ["33", "58", "50", "73"]
  expect tab.texts(css(".verdict")) == [
    "looks like w", "barely m", "fair m", "fair a", "clear m", "looks like w", "fair a", "fair l",
  ]
  expect captions(tab)[0] == "This way up, it's meant to read liam, but may look like lwam"
}

// test/screens.py looks at the pixels of these two.
test "on a phone, the small card in step 4 stays upright, and the one in step 5 turns" {
  set_time_limit(120s)
  tab = open_on_phone("/")
  tab.type("First greeting", "Come")
  tab.click("Turn it over")
  wait(2s)
  expect pose(tab) == upside_down and tab.attribute(css("#card > #front"), "transform") is none
  for (small_card, shown) in [(".writing .front", "#front"), (".finish .preview", "#card")] {
    expect tab.bounding_box(css(small_card)).width > 200.0
    expect tab.attribute(css("{small_card} use"), "href") == shown
    expect tab.attribute(css("{small_card} use"), "transform") is none
  }
}

test "the card can be clicked or dragged around" {
  set_time_limit(120s)
  tab = open_tab("/")
  card = css(".near svg")
  tab.point_at(card, 150.0, 0.0)
  tab.pointer_down()
  tab.point_at(card, 150.0, 150.0)
  wait(3s)
  expect degrees_turned(tab).is_near(45.0, 1.0)
  tab.pointer_up()
  wait(2s)
  expect pose(tab) == upside_down
  tab.click(card)
  wait(2s)
  expect pose(tab) == upright
}

test "a finger that scrolls the page from the card doesn't turn it" {
  set_time_limit(120s)
  tab = open_blank_tab()
  tab.add_touch_screen()
  tab.resize(390, 600)
  tab.visit("/")
  card = css(".near svg")
  tab.finger_down(card, 250.0, 150.0)
  tab.finger_move(card, 250.0, -150.0)
  tab.finger_up()
  wait(2s)
  expect pose(tab) == upright
  tab.tap(card)
  wait(2s)
  expect pose(tab) == upside_down
}

test "someone who wants less motion gets a still card that turns at once" {
  set_time_limit(120s)
  tab = open_blank_tab()
  tab.set_reduced_motion(true)
  tab.visit("/")
  wait(5s)
  expect pose(tab) == upright
  tab.click("Turn it over")
  wait(100ms)
  expect pose(tab) == upside_down
}

test "a second finger neither steals the card nor lets it go" {
  set_time_limit(120s)
  tab = open_blank_tab()
  tab.add_touch_screen()
  tab.visit("/")
  card = css(".near svg")
  tab.finger_down(card, 250.0, 100.0)
  tab.finger_down(card, -250.0, -100.0, finger: 2)
  tab.finger_up(finger: 2)
  wait(2s)
  expect pose(tab) == upright
  tab.finger_up()
  wait(2s)
  expect pose(tab) == upside_down
}

test "a caption says what its reading may look like, if the meters disagree with it" {
  expect captions(open_tab("/")) == ["This way up, it reads home", "Turned over, it reads away"]
  expect captions(open_pair("thanks", "invent")) == [
    "This way up, it's meant to read thanks, but may look like tuanks",
    "Turned over, it reads invent",
  ]

  tab = open_pair("emma", "liam")
  expect captions(tab) == [
    "This way up, it's meant to read emma, but may look like wmma",
    "Turned over, it's meant to read liam, but may look like dwam",
  ]

  tab.click("Turn it over")
  wait(2s)
  expect captions(tab) == [
    "This way up, it's meant to read liam, but may look like dwam",
    "Turned over, it's meant to read emma, but may look like wmma",
  ]
}

// A meter ends in the letter that it sees, as in "fair a" or "looks like w".
fn letters_on_meters(tab: BrowserTab, side: Str) -> List<Text> {
  tab.texts(css(".side:{side} .verdict")).map(verdict => verdict.last_bytes(1))
}

test "the captions follow the meters as a shape is tuned" {
  tab = open_pair("emma", "liam")
  for (way, lean) in [(1, 0), (1, 100), (2, 30), (3, 70)] {
    tab.click("Draw shape 4 in way {way}")
    tab.type("Lean of shape 4", "{lean}")
    expect captions(tab)[0].ends_with(" {letters_on_meters(tab, "first-child").join("")}")
    expect captions(tab)[1].ends_with(" {letters_on_meters(tab, "last-child").reversed().join("")}")
  }
}

test "on a phone, a long caption doesn't make the page jump as the card turns" {
  set_time_limit(120s)
  tab = open_pair("thanks", "invent")
  tab.resize(390, 800)
  before = tab.bounding_box(css(".stage")).height
  tab.click("Turn it over")
  wait(2s)
  expect tab.bounding_box(css(".stage")).height == before
  expect not tab.overflows_horizontally(css("html"))
}
