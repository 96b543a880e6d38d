import ../rules/words { Letter }

test "every way of every pair can be judged at every lean that Balance tries" {
  set_time_limit(120s)
  upright = Letter.all[each(0..26)]
  for turned in Letter.all {
    for way in 0..3 { expect 25 <= best_lean(Pair { upright, turned }, way) <= 75 }
  }
}
