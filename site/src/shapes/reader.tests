import ./helpers { form }

test "every form is read as its own letter" {
  for known in alphabet.forms {
    expect read_as(known.letter, known.strokes) == Reading { doubt: 0.0, mistaken_for: none }
  }
}

test "a turned n is read as a u" {
  turned = geometry.turn(form("n", "small"))
  expect read_as(:u, turned).doubt < 1.0
  expect read_as(:n, turned).mistaken_for == :u
}

test "a shape is read as its first letter upright, and as its second turned over" {
  as_meant = read_both_ways(Pair { upright: :n, turned: :u }, form("n", "small"))
  expect as_meant.upright.doubt < 1.0 and as_meant.turned.doubt < 1.0
  swapped = read_both_ways(Pair { upright: :u, turned: :n }, form("n", "small"))
  expect swapped.upright.mistaken_for == :n and swapped.turned.mistaken_for == :u
}

test "an A with a faint crossbar is more doubtful, but is still an A" {
  var faint = form("a", "capital")
  faint[2].weight = 0.35
  reading = read_as(:a, faint)
  expect 5.0 < reading.doubt < 30.0 and reading.mistaken_for is none
}

test "a letter that's nothing like the shape is very doubtful" {
  expect read_as(:x, form("o", "round")).doubt == 100.0
}
