import ../rules/writing
import ./helpers { look_the_same }

test "the hand has just the characters that writing can have, and no two are alike" {
  for code in 0..256 {
    expect characters.has(u8(code)) == (writing.is_drawable(u8(code)) and u8(code) != ' ')
  }

  for a, first in characters {
    for b, second in characters { expect look_the_same(first, second) == (a == b) }
  }
}

test "every character stays between the ascender and the descender" {
  for _, strokes in characters {
    for stroke in strokes {
      expect stroke.points.all(point => 0.0 <= point.x <= 124.0 and point.y.abs() <= 101.0)
    }
  }
}

test "characters go from left to right around the origin, with more room at a space" {
  expect write("").is_empty()
  expect write("LT").map(stroke => stroke.points[0].x) == [-91.5, -91.5, 47.5, 3.5]
  expect write("L T").map(stroke => stroke.points[0].x) == [-117.5, -117.5, 73.5, 29.5]
}

test "any line has all of each character, in order and clear of the one before" (picks: List<u8>) {
  keys = characters.keys()
  text = picks.map(pick => "{Char(keys[Int(pick) % keys.size])}").join("")
  var rest = write(text), edge = -F64.infinity()
  for character in text.bytes {
    wanted = write("{Char(character)}")
    found = rest[..wanted.size].list()
    expect look_the_same(geometry.center(found), wanted)
    expect Span.of(found).left > edge + 30.0
    edge = Span.of(found).right
    rest.remove_range(0, wanted.size)
  }

  expect rest.is_empty()
}
