import test_tabs { BrowserTab, css, open_blank_tab }
import ./helpers { readings }

with test_tabs

data Screen { width: Int, height: Int }

fn open_in(screen: Screen, address: Str = "/") -> BrowserTab {
  tab = open_blank_tab()
  tab.resize(screen.width, screen.height)
  tab.visit(address)
  tab
}

// All of the element is in the window, and neither the card's table nor a notice lies over it.
fn is_in_sight(tab: BrowserTab, screen: Screen, selector: Str) -> Bool {
  box = tab.bounding_box(css(selector))
  if box.y < -0.5 or box.y + box.height > F64(screen.height) + 0.5 { return false }
  [".stage", ".toasts"].all(cover => {
    tab.count(css(cover)) == 0
      or not tab.is_visible(css(cover))
      or tab.count(css("{cover} :is({selector})")) > 0
      or not tab.bounding_box(css(cover)).overlaps(box)
  })
}

fn shows_refusal(tab: BrowserTab, screen: Screen, reason: Str) -> Bool {
  tab.texts(css("#own-problem")) == [reason]
    and is_in_sight(tab, screen, "#own-problem")
    and is_in_sight(tab, screen, "#own-partner")
}

test "under the note about a tangled pair, the reason for refusing a partner is in sight" {
  set_time_limit(120s)
  (screen, word) = each(
    (Screen { width: 1280, height: 800 }, "christmas"),
    (Screen { width: 1920, height: 950 }, "christmas"),
    (Screen { width: 1920, height: 1080 }, "congratulate"),
  )
  tab = open_in(screen)
  tab.type("Type a word", word)
  before = readings(tab)
  tab.type(css("#own-partner"), "bob")
  tab.click("Try it")
  too_short = "“bob” has 3 letters, and a partner for “{word}” needs {word.size}."
  expect shows_refusal(tab, screen, too_short)
  tab.type(css("#own-partner"), "b0b")
  tab.press("enter")
  expect shows_refusal(tab, screen, "The pen can't draw “0”. Use the letters A to Z.")
  expect readings(tab) == before and before[0] == word
}
