import test_tabs { BoundingBox, BrowserTab, css, open_tab }
import ./helpers { open_birthday_card }

with test_tabs

// CSS has 96 pixels to the inch.
const millimeter = 96.0 / 25.4

fn start_printing(tab: BrowserTab, width: Int, height: Int) {
  tab.resize(width, height)
  tab.set_printing(true)
}

// The screen's first line is the address.
fn printed_text(tab: BrowserTab) -> Text { tab.screen().lines()[1..].join("") }

fn is_inside_quarter(box: BoundingBox, left: F64, top: F64, width: F64, height: F64) -> Bool {
  margin = 8.0 * millimeter
  box.x >= left + margin
    and box.x + box.width <= left + width - margin
    and box.y >= top + margin
    and box.y + box.height <= top + height - margin
}

test "on A4 and US Letter, the front and the message each keep to their quarter, and nothing else shows" {
  set_time_limit(120s)
  (width, height) = each((1122, 793), (1056, 816))
  tab = open_birthday_card()
  tab.click("Copy link")
  expect not tab.is_visible(css(".sheet"))
  start_printing(tab, width, height)

  (across, down) = (F64(width) / 2.0, F64(height) / 2.0)
  front = tab.bounding_box(css(".sheet .front"))
  expect is_inside_quarter(front, across, down, across, down) and front.width >= 120.0 * millimeter
  expect is_inside_quarter(tab.bounding_box(css(".sheet .inside")), 0.0, 0.0, across, down)
  expect printed_text(tab) == ""
}

test "the sheet has no drawing of its own, and takes the front from inside the part that turns" {
  tab = open_birthday_card()
  expect tab.attribute(css("#card > #front"), "transform") is none
  tab.set_printing(true)
  expect tab.count(css(".sheet .front *")) == 1 and tab.count(css(".sheet .inside *")) == 1
  expect tab.attribute(css(".sheet .front use"), "href") == "#front"
  expect tab.attribute(css(".sheet .inside use"), "href") == "#inside"
}

test "during a mistake in any field, the browser prints only the note" {
  set_time_limit(120s)
  field = each("Type a word", "First greeting", "Second greeting", "Message")
  tab = open_birthday_card()
  tab.press_in(field, ":")
  note = tab.texts(css("#save-problem")).join("")
  tab.set_printing(true)
  expect note.starts_with("To save, fix the") and printed_text(tab) == note
  expect tab.count(css(".sheet svg")) == 0
}

test "the page shows how to fold the sheet" {
  tab = open_tab("/")
  expect tab.texts(css(".finish li")) == [
    "Print it, and fold the left half behind.",
    "Then fold the top half behind.",
    "Lift the front to read the message.",
  ]
}
