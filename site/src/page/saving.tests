import test_tabs { BrowserTab, becomes_true, css, open_tab, wait }

with test_tabs

test "a word that's too long doesn't give a file for its first twelve letters" {
  tab = open_tab("/")
  tab.type("Type a word", "congratulations")
  tab.press_in("Save SVG", "enter")
  expect tab.downloads().map(file => file.name).is_empty()
}
