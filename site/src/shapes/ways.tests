import ../rules/design { ways_per_pair }
import ../rules/words
import ./reader

fn best(letters: Str) -> Strain {
  word = words.known(letters)
  strain_table.strain(Pair { upright: word[0], turned: word[1] })
}

test "the classic pairs are effortless" {
  for letters in ["nu", "un", "dp", "bq", "mw", "hy", "oo", "ss", "xx", "zz", "ii", "nn", "hh"] {
    expect best(letters) <= 5
  }
}

test "pairs are ordered as an eye would order them" {
  expect best("nu") < best("ae") < best("eo") < best("mi")
  expect best("av") < best("ak")
  expect best("bq") < best("bd")
}

test "every way of every pair can be slid to a clear reading of either letter" {
  set_time_limit(120s)
  for upright in Letter.all {
    for turned in Letter.all {
      pair = Pair { upright, turned }
      for way in 0..ways_per_pair {
        (near, far) = (shape(pair, Tuning { way, lean: 0 }), shape(pair, Tuning { way, lean: 100 }))
        expect reader.read_both_ways(pair, near).upright.doubt < 2.0
        expect reader.read_both_ways(pair, far).turned.doubt < 2.0
      }
    }
  }
}

test "the table has each pair's least strained way" {
  for upright in Letter.all {
    for turned in Letter.all {
      pair = Pair { upright, turned }
      expect strain_table.strain(pair) == strain(pair, 0) <= strain(pair, 1) <= strain(pair, 2)
    }
  }
}

// The proof that a line runs from left to right only covers shapes like these.
test "every shape is narrow, and has ink at the height of a small letter" {
  set_time_limit(120s)
  lean = each(0, 1, 33, 50, 99, 100)
  for upright in Letter.all {
    for turned in Letter.all {
      for way in 0..ways_per_pair {
        points = shape(Pair { upright, turned }, Tuning { way, lean }).flat_map(it => it.points)
        expect points.all(point => point.x.abs() <= 100.0)
        expect points.any(point => point.y.abs() <= 50.0)
      }
    }
  }
}
