import test_tabs { BrowserTab, css, open_blank_tab }
import ./helpers { readings, store_shelf }

with test_tabs

data Screen { width: Int, height: Int }

fn open_in(screen: Screen, address: Str = "/") -> BrowserTab {
  tab = open_blank_tab()
  tab.resize(screen.width, screen.height)
  tab.visit(address)
  tab
}

// The card's table and the notices float over the page. The other two are on either side of the
// list of partners, so one that's scrolled out of that list would meet them.
const covers = ":is(.stage, .toast, .summary, .partners form)"

// All of the element is in the window, and it overlaps nothing that could hide it.
fn is_in_sight(tab: BrowserTab, screen: Screen, selector: Str) -> Bool {
  box = tab.bounding_box(css(selector))
  with_covers = tab.bounding_boxes(css("{selector}, {covers}:not(:has({selector}))"))
  box.y >= -0.5
    and box.y + box.height <= F64(screen.height) + 0.5
    and with_covers.count(other => other.overlaps(box)) == 1
}

fn shows_refusal(tab: BrowserTab, screen: Screen, reason: Str) -> Bool {
  tab.texts(css("#own-problem")) == [reason]
    and is_in_sight(tab, screen, "#own-problem")
    and is_in_sight(tab, screen, "#own-partner")
}

test "under the note about a tangled pair, the reason for refusing a partner is in sight" {
  set_time_limit(120s)
  (screen, word) = each(
    (Screen { width: 1280, height: 800 }, "christmas"),
    (Screen { width: 1920, height: 950 }, "christmas"),
    (Screen { width: 1920, height: 1080 }, "congratulate"),
  )
  tab = open_in(screen)
  tab.type("Type a word", word)
  before = readings(tab)
  tab.type(css("#own-partner"), "bob")
  tab.click("Try it")
  too_short = "“bob” has 3 letters, and a partner for “{word}” needs {word.size}."
  expect shows_refusal(tab, screen, too_short)
  tab.type(css("#own-partner"), "b0b")
  tab.press("enter")
  expect shows_refusal(tab, screen, "The pen can't draw “0”. Use the letters A to Z.")
  expect readings(tab) == before and before[0] == word
}

// The first is the smallest window in which the card stays on show as the page scrolls.
const screens: List<Screen> = [
  Screen { width: 961, height: 736 },
  Screen { width: 1280, height: 800 },
  Screen { width: 1920, height: 1080 },
  Screen { width: 1280, height: 720 },
  Screen { width: 844, height: 390 },
  Screen { width: 340, height: 700 },
]

// Has everything that takes up room: kept cards, a notice that stays, the widest word with its note
// and captions, and mistakes in the word and in a long message.
fn open_crowded(screen: Screen) -> BrowserTab {
  tab = open_in(screen)
  tab.set_frame_rate(10)
  store_shelf(tab, List.filled_by(5, i => "no-on-0.{i}-0.50-quill-cream-hints"))
  tab.paste("Message", "Hi")
  tab.focus(css(".shelf li:first-child .picture"))
  tab.press("enter")
  tab.paste("Message", "More\n".repeat(20))
  tab.type("Type a word", "")
  tab.paste("Type a word", "wmwmwmwmwmwm")
  tab.paste("Type a word", " wm")
  expect tab.is_visible("Undo") and tab.has_text(css(".summary"), "tangled")
  tab
}

test "in any window, wherever it's scrolled, every reason for refusing a partner is in sight" {
  set_time_limit(120s)
  screen = screens[each(0..screens.size)]
  tab = open_crowded(screen)
  for (own, reason) in [
    ("mmmmmmmmmmm", "“mmmmmmmmmmm” has 11 letters, and a partner for “wmwmwmwmwmwm” needs 12."),
    ("b", "Type at least 2 letters."),
    ("congratulations", "A card has room for 12 letters at most."),
    ("a b", "Use just one word, with no spaces."),
    ("b0b", "The pen can't draw “0”. Use the letters A to Z."),
  ] {
    tab.type(css("#own-partner"), own)

    // The second and third tries get the same reason again, after it has been scrolled away.
    field = tab.bounding_box(css("#own-partner"))
    for distance in [field.y + field.height - F64(screen.height), -5000.0, 5000.0] {
      tab.scroll_by(css(".summary"), 0.0, distance)
      tab.press("enter")
      expect shows_refusal(tab, screen, reason)
    }
  }
}

fn press_until(tab: BrowserTab, screen: Screen, key: Str, last: Str) {
  for _ in 0..150 {
    tab.press(key)
    expect is_in_sight(tab, screen, ":focus")
    if tab.is_focused(last) { return }
  }

  panic("the focus never came to {last}")
}

test "Shift+Tab brings the message out from behind the card, and every control after it" {
  set_time_limit(120s)
  screen = each(
    Screen { width: 1280, height: 800 },
    Screen { width: 1536, height: 740 },
    Screen { width: 1920, height: 950 },
  )
  tab = open_in(screen)
  tab.scroll_by(css(".masthead"), 0.0, 5000.0)
  tab.click("Quill")
  tab.press("shift+tab")
  for key in ["H", "e", "l", "l", "o"] { tab.press(key) }
  expect tab.value("Message") == "Hello" and is_in_sight(tab, screen, "#message")
  press_until(tab, screen, "shift+tab", "Balance")
  press_until(tab, screen, "tab", "Keep on shelf")
}

test "in any window, each control that Tab or Shift+Tab reaches is in sight" {
  set_time_limit(120s)
  screen = screens[each(0..screens.size)]
  tab = open_crowded(screen)
  press_until(tab, screen, "tab", "Undo")
  press_until(tab, screen, "shift+tab", "Type a word")
}

test "typing brings a field back from behind the card" {
  set_time_limit(120s)
  (screen, id) = (screens[1], each("#first_greeting", "#message"))
  tab = open_in(screen)
  tab.click(css(id))
  tab.scroll_by(css(".summary"), 0.0, 5000.0)
  expect not is_in_sight(tab, screen, id)
  tab.press("H")
  expect is_in_sight(tab, screen, id)
}
