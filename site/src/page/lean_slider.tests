import test_tabs { BrowserTab, css, wait }
import ./helpers { balanced_card, leans, open_on_phone, paths }

with test_tabs

const second = "Lean of shape 2"
const fourth = "Lean of shape 4"

// This is halfway down a slider.
const track = 15.0

// The point that's some percent of the way along a slider.
fn along(tab: BrowserTab, slider: Str, percent: Int) -> F64 {
  tab.bounding_box(slider).width * F64(percent) / 100.0
}

fn lean_of(tab: BrowserTab, slider: Str) -> Int {
  tab.value(slider).to_int() else panic("a number")
}

// Puts a finger down in the middle of the window, so that it has room to move either way.
fn touch(tab: BrowserTab, slider: Str, x: F64) {
  tab.scroll_by(second, 0.0, tab.bounding_box(second).y - 400.0)
  expect not has_scrolled(tab)
  tab.finger_down(slider, x, track)
}

// Whether the sliders have left the place where `touch` put them.
fn has_scrolled(tab: BrowserTab) -> Bool { (tab.bounding_box(second).y - 400.0).abs() > 50.0 }

// Returns whether the page scrolled.
fn swipe(tab: BrowserTab, slider: Str, percent: Int, down: F64) -> Bool {
  x = along(tab, slider, percent)
  touch(tab, slider, x)
  tab.finger_move(slider, x, track + down)
  tab.finger_up()
  wait(1s)
  has_scrolled(tab)
}

test "scrolling from a slider leaves the card as it was" {
  set_time_limit(120s)
  tab = open_on_phone(balanced_card)
  expect swipe(tab, second, 5, down: -200.0)
  expect swipe(tab, fourth, 95, down: 200.0)
  expect leans(tab) == ["none", "61", "none", "64"]
  expect tab.address() == balanced_card and tab.is_disabled("Earlier tuning")
}

test "a finger's drag or tap sets a lean, and a scroll after that keeps it" {
  set_time_limit(120s)
  tab = open_on_phone(balanced_card)
  thumb = along(tab, second, 61)
  touch(tab, second, thumb)
  tab.finger_move(second, thumb + 40.0, track)
  dragged = lean_of(tab, second)
  expect dragged > 61
  expect tab.attribute(second, "aria-valuetext")
    == "{100 - dragged}% upright o, {dragged}% turned a"
  tab.finger_up()
  expect leans(tab) == ["none", "{dragged}", "none", "64"]

  touch(tab, second, along(tab, second, 12))
  tab.finger_up()
  tapped = lean_of(tab, second)
  expect tapped < 15
  expect swipe(tab, second, 95, down: -200.0)
  expect leans(tab) == ["none", "{tapped}", "none", "64"]
  expect tab.address() == balanced_card.replace("0.61", "0.{tapped}")
}

// What a finger does between landing and setting off.
type Start = at_once | after_a_rest | with_a_wobble

test "however a swipe starts and slants, if it scrolls the page, the card stays as it was" {
  set_time_limit(120s)
  start = Start.all[each(0..Start.all.size)]
  tab = open_on_phone(balanced_card)
  tab.set_frame_rate(10)
  lettering = paths(tab, "#card .lettering")
  for percent in [5, 95] {
    for (across, down) in [(0.0, -160.0), (24.0, 160.0), (-64.0, -160.0)] {
      x = along(tab, second, percent)
      touch(tab, second, x)
      match start {
        :at_once => {}
        :after_a_rest => wait(1s)
        :with_a_wobble => tab.finger_move(second, x - 8.0, track)
      }

      expect leans(tab) == ["none", "61", "none", "64"] and tab.address() == balanced_card
      tab.finger_move(second, x + across, track + down)
      expect has_scrolled(tab) and paths(tab, "#card .lettering") == lettering
      tab.finger_up()
      wait(400ms)
      expect leans(tab) == ["none", "61", "none", "64"] and tab.address() == balanced_card
    }
  }

  expect tab.is_disabled("Earlier tuning")
}

test "a second finger that lands on a slider during a scroll leaves the card as it was" {
  set_time_limit(120s)
  (first_on, first_up) = (each(second, fourth, css(".tile:first-child .perfect")), each(1, 2))
  tab = open_on_phone(balanced_card)
  touch(tab, first_on, 10.0)
  tab.finger_move(first_on, 10.0, -100.0)
  tab.finger_down(second, 110.0, track, finger: 2)
  tab.finger_up(finger: first_up)
  tab.finger_move(second, 40.0, track, finger: 3 - first_up)
  tab.finger_up(finger: 3 - first_up)
  expect has_scrolled(tab) and leans(tab) == ["none", "61", "none", "64"]
}

test "a scroll or a canceled drag leaves the lean, and the keys and the mouse then set it" {
  set_time_limit(120s)
  tab = open_on_phone(balanced_card)
  if each(false, true) {
    // A slanting swipe on a page that's still gliding does this too: it drags, and is then
    // canceled.
    touch(tab, second, 10.0)
    tab.finger_move(second, 50.0, track)
    tab.cancel_touch()
  } else {
    expect swipe(tab, second, 5, down: -200.0)
  }

  tab.press_in(second, "right")
  expect lean_of(tab, second) == 62
  tab.point_at(second, 1.0, track)
  tab.pointer_down()
  expect tab.attribute(second, "aria-valuetext") == "100% upright o, 0% turned a"
  tab.point_at(second, along(tab, second, 99), track)
  tab.pointer_up()
  wait(1s)
  expect tab.address() == balanced_card.replace("0.61", "0.100")
}
