import test_tabs { css, open_tab }
import ./helpers { paths }

with test_tabs

test "the pen, the paper and the corners can be changed" {
  tab = open_tab("/")
  expect paths(tab, "#card .corner-words").size > 8
  tab.click("Marker")
  tab.click("Midnight paper")
  tab.click("Words in the corners")
  expect tab.attribute(css("#card .lettering > g"), "transform") == "rotate(-35) scale(1 1)"
  expect tab.attribute(css("#card .paper"), "fill") == "#171c3a"
  expect tab.attribute(css("#card .lettering"), "stroke") == "#f4d68a"
  expect paths(tab, "#card .corner-words").is_empty()
}
