const saved_listing: Str = embed "ways.txt"

test "ways.txt is what the search finds today" {
  set_time_limit(120s)
  expect listing().lines() == saved_listing.lines()
}

test "a pair's ways look different from each other" {
  ways = search(Pair { upright: :a, turned: :e })
  expect ways[0].impression.difference(ways[1].impression) >= visible_difference
  expect ways[1].impression.difference(ways[2].impression) >= visible_difference
}
