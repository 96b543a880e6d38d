import test_tabs { BrowserTab, css, open_tab, wait }
import ./helpers { balanced_card, leans, open_on_phone }

with test_tabs

const second = "Lean of shape 2"
const fourth = "Lean of shape 4"

// This is halfway down a slider.
const track = 15.0

// The point that's some percent of the way along a slider.
fn along(tab: BrowserTab, slider: Str, percent: Int) -> F64 {
  tab.bounding_box(slider).width * F64(percent) / 100.0
}

fn lean_of(tab: BrowserTab, slider: Str) -> Int {
  tab.value(slider).to_int() else panic("a number")
}

// Puts a finger down in the middle of the window, so that it has room to move either way.
fn touch(tab: BrowserTab, slider: Str, x: F64) {
  tab.scroll_by(slider, 0.0, tab.bounding_box(slider).y - 400.0)
  tab.finger_down(slider, x, track)
}

fn page_top(tab: BrowserTab) -> F64 { tab.bounding_box(css("main")).y }

// Returns whether the page scrolled.
fn swipe(tab: BrowserTab, slider: Str, percent: Int, down: F64) -> Bool {
  x = along(tab, slider, percent)
  touch(tab, slider, x)
  top = page_top(tab)
  tab.finger_move(slider, x, track + down)
  tab.finger_up()
  wait(1s)
  page_top(tab) != top
}

test "scrolling from a slider leaves the card as it was" {
  set_time_limit(120s)
  tab = open_on_phone(balanced_card)
  expect swipe(tab, second, 5, down: -200.0)
  expect swipe(tab, fourth, 95, down: 200.0)
  expect leans(tab) == ["none", "61", "none", "64"]
  expect tab.address() == balanced_card and tab.is_disabled("Earlier tuning")
}

test "a finger's drag or tap sets a lean, and a scroll after that keeps it" {
  set_time_limit(120s)
  tab = open_on_phone(balanced_card)
  thumb = along(tab, second, 61)
  touch(tab, second, thumb)
  tab.finger_move(second, thumb + 40.0, track)
  dragged = lean_of(tab, second)
  expect dragged > 61
  expect tab.attribute(second, "aria-valuetext")
    == "{100 - dragged}% upright o, {dragged}% turned a"
  tab.finger_up()
  expect leans(tab) == ["none", "{dragged}", "none", "64"]

  touch(tab, second, along(tab, second, 12))
  tab.finger_up()
  tapped = lean_of(tab, second)
  expect tapped < 15
  expect swipe(tab, second, 95, down: -200.0)
  expect leans(tab) == ["none", "{tapped}", "none", "64"]
  expect tab.address() == balanced_card.replace("0.61", "0.{tapped}")
}
