import test_tabs { css, open_tab, wait }
import ../card/ink
import ../card/spacing
import ../shapes/alphabet
import ../shapes/blend { blend }
import ../shapes/fit { Fit }
import ../shapes/geometry { Span, Stroke, turn }
import ./helpers {
  birthday_message, inside_paths, leans, open_birthday_card, paths, readings, store_shelf, written,
}

with test_tabs

test "a copied link opens the very same card, even straight after a change" {
  tab = open_tab("/")
  tab.type("Type a word", "hello")
  tab.click("Moss paper")
  tab.type("Lean of shape 3", "12")
  tab.click("Copy link")
  copied = tab.copied() else panic("nothing was copied")
  query = "?card=hello-alley-0.50-0.50-0.12-0.50-0.50-quill-moss-hints"
  expect copied.starts_with("http") and copied.ends_with("/{query}")

  friend = open_tab("/{query}", browser: "friend")
  expect friend.value("Type a word") == "hello" and readings(friend) == ["hello", "alley"]
  expect paths(friend, "#card .lettering") == paths(tab, "#card .lettering")
  expect friend.attribute(css("#card .paper"), "fill") == "#1f4537"
}

test "a link brings back the writing, and is refused if it's cut where the writing starts or ends" {
  tab = open_birthday_card()
  tab.click("Copy link")
  sent = tab.copied()?.cut('=').1 else panic("nothing was copied")
  friend = open_tab("/?card={sent}", browser: "friend")
  expect written(friend)
    == ["Happy 60th,", "You're 60 - well, well!", birthday_message.replace("ë", "e")]
  for part in ["#card .greetings", "#card .lettering"] {
    expect paths(friend, part) == paths(tab, part)
  }

  expect inside_paths(friend).size == 5 and inside_paths(friend) == inside_paths(tab)

  for cut in [sent.cut_text("-Happy").0, sent.cut_text("-quill").0] {
    friend.visit("/?card={cut}")
    expect friend.is_visible("That link was damaged, so here's another card instead.")
    expect readings(friend) == ["home", "away"] and written(friend) == ["", "", ""]
  }
}

test "the card outlasts a reload" {
  tab = open_tab("/")
  tab.click("Itself")
  tab.type("Lean of shape 1", "70")
  wait(1s)
  tab.reload()
  expect readings(tab) == ["home", "home"] and leans(tab) == ["70", "50", "50", "50"]
}

test "an older link opens with no notice, and the address changes to today's order" {
  tab = open_tab("/?card=no-on-brush-moss-bare-0.50-2.35")
  wait(2s)
  expect tab.count(css(".toast")) == 0
  expect tab.address().ends_with("?card=no-on-0.50-2.35-brush-moss-bare")
}

test "a link whose words differ in length is refused" {
  tab = open_tab("/?card=no-one-quill-cream-hints-0.50-0.50")
  expect readings(tab) == ["home", "away"]
  expect tab.is_visible("That link was damaged, so here's another card instead.")
}

test "a link that has lost its last character is refused" {
  tab = open_tab("/")
  tab.type("Type a word", "hello")
  wait(1s)
  link = tab.address()
  friend = open_tab("/?{link.first_bytes(link.size - 1).cut('?').1 else ""}", browser: "friend")
  expect friend.is_visible("That link was damaged, so here's another card instead.")
}

// An even blend of two forms, such as "a arched" and "y short", which owes nothing to ways.txt.
fn halfway(upright: Str, turned: Str) -> List<Stroke> {
  forms = [upright, turned].map(title => alphabet.forms[alphabet.find(title[..1], title[2..])])
  blend(Fit.of(forms[0].strokes, forms[1].strokes), 50)
}

fn expect_link_and_shelf_to_show(sent: Str, shapes: [List<Stroke>]) {
  line = spacing.set_in_line(shapes)
  scale = min(1.3, 560.0 / Span.of(line).width())
  lettering = ink.marks(line, :quill, scale: scale).map(mark => mark.path)
  linked = open_tab("/?card={sent}")
  expect paths(linked, "#card .lettering") == lettering
  expect written(linked) == ["", "", ""] and linked.count(css(".greetings")) == 0

  tab = open_tab("/")
  store_shelf(tab, [sent])
  expect paths(tab, ".shelf .lettering") == lettering
  tab.click(css(".shelf .picture"))
  expect paths(tab, "#card .lettering") == lettering
}

test "a card for maya that was sent or kept still has the arched a with the short y" {
  sent = each(
    "maya-maya-0.50-0.50-0.50-0.50-quill-cream-hints",
    "maya-maya-quill-cream-hints-0.50-0.50-0.50-0.50",
  )

  (outer, inner) = (halfway("a capital", "m capital"), halfway("a arched", "y short"))
  expect_link_and_shelf_to_show(sent, [turn(outer), inner, turn(inner), outer])
}

test "a card for at / or that was sent or kept still has the round a with the capital R" {
  shapes = [halfway("a round", "r capital"), turn(halfway("o cupped", "t cross"))]
  expect_link_and_shelf_to_show("at-or-2.50-0.50-quill-cream-hints", shapes)
}
