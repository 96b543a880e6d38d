import test_tabs { BrowserTab, css, open_blank_tab, open_tab, wait }
import ./helpers { paths, readings }

with test_tabs

const upright = "rotate(0) scale(1)"
const upside_down = "rotate(180) scale(1)"

fn pose(tab: BrowserTab) -> Text { tab.attribute(css("#card"), "transform") else "" }

test "turning the card rotates its drawing, and doesn't change a stroke" {
  tab = open_tab("/")
  tab.type("Lean of shape 2", "30")
  before = paths(tab, "#card .lettering")
  tab.click("Turn it over")
  wait(2s)
  expect pose(tab) == upside_down and readings(tab) == ["away", "home"]
  expect before.size >= 8 and paths(tab, "#card .lettering") == before
}

test "the turned view has no drawing of its own" {
  tab = open_tab("/")
  expect tab.count(css(".far svg *")) == 1
  expect tab.attribute(css(".far use"), "href") == "#card"
  expect tab.attribute(css(".far use"), "transform") == "rotate(180)"
}

test "two quick turns bring the card back upright" {
  tab = open_tab("/")
  tab.click("Turn it over")
  wait(100ms)
  tab.click("Turn it over")
  wait(10s)
  expect pose(tab) == upright and readings(tab) == ["home", "away"]
}

test "the card spins, resting at each reading, until it's stopped" {
  tab = open_tab("/")
  wait(5s)
  expect pose(tab) == upside_down
  wait(2.6s)
  expect pose(tab) == upright
  tab.click("Stop")
  wait(5s)
  expect pose(tab) == upright
  tab.click("Spin")
  wait(2s)
  expect pose(tab) == upside_down
}

test "tuning stops a spinning card, but leaves one that was turned by hand" {
  tab = open_tab("/")
  wait(5s)
  tab.type("Lean of shape 2", "30")
  wait(5s)
  expect pose(tab) == upright and tab.is_visible("Spin")
  tab.click("Turn it over")
  tab.type("Lean of shape 2", "40")
  wait(2s)
  expect pose(tab) == upside_down
  tab.type("Type a word", "noon")
  wait(2s)
  expect pose(tab) == upright
}

test "the card can be clicked or dragged around" {
  set_time_limit(120s)
  tab = open_tab("/")
  card = css(".near svg")
  tab.point_at(card, 150.0, 0.0)
  tab.pointer_down()
  tab.point_at(card, 150.0, 150.0)
  wait(3s)
  degrees = pose(tab).cut('(').1?.cut(')').0.to_float() else panic("no angle")
  expect degrees.is_near(45.0, 1.0)
  tab.pointer_up()
  wait(2s)
  expect pose(tab) == upside_down
  tab.click(card)
  wait(2s)
  expect pose(tab) == upright
}

test "a finger that scrolls the page from the card doesn't turn it" {
  set_time_limit(120s)
  tab = open_blank_tab()
  tab.add_touch_screen()
  tab.resize(390, 600)
  tab.visit("/")
  card = css(".near svg")
  tab.finger_down(card, 250.0, 150.0)
  tab.finger_move(card, 250.0, -150.0)
  tab.finger_up()
  wait(2s)
  expect pose(tab) == upright
  tab.tap(card)
  wait(2s)
  expect pose(tab) == upside_down
}

test "someone who wants less motion gets a still card that turns at once" {
  set_time_limit(120s)
  tab = open_blank_tab()
  tab.set_reduced_motion(true)
  tab.visit("/")
  wait(5s)
  expect pose(tab) == upright
  tab.click("Turn it over")
  wait(100ms)
  expect pose(tab) == upside_down
}

test "a second finger neither steals the card nor lets it go" {
  set_time_limit(120s)
  tab = open_blank_tab()
  tab.add_touch_screen()
  tab.visit("/")
  card = css(".near svg")
  tab.finger_down(card, 250.0, 100.0)
  tab.finger_down(card, -250.0, -100.0, finger: 2)
  tab.finger_up(finger: 2)
  wait(2s)
  expect pose(tab) == upright
  tab.finger_up()
  wait(2s)
  expect pose(tab) == upside_down
}
