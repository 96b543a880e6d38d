import test_tabs { css, open_tab, wait }
import ./helpers { leans, paths, readings }

with test_tabs

test "a copied link opens the very same card, even straight after a change" {
  tab = open_tab("/")
  tab.type("Type a word", "hello")
  tab.click("Moss paper")
  tab.type("Lean of shape 3", "12")
  tab.click("Copy link")
  copied = tab.copied() else panic("nothing was copied")
  query = "?card=hello-alley-0.50-0.50-0.12-0.50-0.50-quill-moss-hints"
  expect copied.starts_with("http") and copied.ends_with("/{query}")

  friend = open_tab("/{query}", browser: "friend")
  expect friend.value("Type a word") == "hello" and readings(friend) == ["hello", "alley"]
  expect paths(friend, "#card .lettering") == paths(tab, "#card .lettering")
  expect friend.attribute(css("#card .paper"), "fill") == "#1f4537"
}

test "the card outlasts a reload" {
  tab = open_tab("/")
  tab.click("Itself")
  tab.type("Lean of shape 1", "70")
  wait(1s)
  tab.reload()
  expect readings(tab) == ["home", "home"] and leans(tab) == ["70", "50", "50", "50"]
}

test "a link whose words differ in length is refused" {
  tab = open_tab("/?card=no-one-quill-cream-hints-0.50-0.50")
  expect readings(tab) == ["home", "away"]
  expect tab.is_visible("That link was damaged, so here's another card instead.")
}

test "a link that has lost its last character is refused" {
  tab = open_tab("/")
  tab.type("Type a word", "hello")
  wait(1s)
  link = tab.address()
  friend = open_tab("/?{link.first_bytes(link.size - 1).cut('?').1 else ""}", browser: "friend")
  expect friend.is_visible("That link was damaged, so here's another card instead.")
}
