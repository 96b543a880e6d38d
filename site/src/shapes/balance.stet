// Finds the lean at which each shape of a design reads best.
import ../rules/design { Design, Lean, Pair, Tuning, WayIndex, even_lean }
import ./reader { Readings }
import ./ways

// Further out than these, one letter all but vanishes.
const lowest_lean: Lean = 25
const highest_lean: Lean = 75

// At one lean, how many of a shape's two meters say "looks like", and the shorter one's length.
data Trial { lean: Lean, misread: Int, shorter: Int }

fn Trial.of(pair: Pair, way: WayIndex, lean: Lean) -> Trial {
  claim result.lean == lean and 0 <= result.misread <= 2 and 0 <= result.shorter <= 100

  Readings { upright, turned } = reader.read_both_ways(pair, ways.shape(pair, Tuning { way, lean }))
  Trial {
    lean,
    misread: [upright, turned].count(reading => reading.is_misread()),
    shorter: min(upright.meter_length(), turned.meter_length()),
  }
}

// The order that README.md gives.
spec fn is_better(a: Trial, b: Trial) -> Bool {
  opaque

  if a.misread != b.misread { return a.misread < b.misread }
  if a.shorter != b.shorter { return a.shorter > b.shorter }
  if (a.lean - 50).abs() != (b.lean - 50).abs() { return (a.lean - 50).abs() < (b.lean - 50).abs() }
  a.lean < b.lean
}

fn choose(trials: [Trial]) -> Trial {
  claim trials.has(result)
  claim every trial in trials { not is_better(trial, result) }

  trials.min_by(it => (it.misread, -it.shorter, (it.lean - even_lean).abs(), it.lean))
    else panic("there are leans to try")
}

spec fn is_best(pair: Pair, way: WayIndex, chosen: Lean) -> Bool {
  25 <= chosen <= 75 and every lean in 25..=75 {
    not is_better(Trial.of(pair, way, lean), Trial.of(pair, way, chosen))
  }
}

fn best_lean(pair: Pair, way: WayIndex) -> Lean {
  claim is_best(pair, way, result)

  // No shape gets more meters that say "looks like" than it has in the middle.
  claim Trial.of(pair, way, result).misread <= Trial.of(pair, way, 50).misread

  var trials = List<Trial>()
  for lean in lowest_lean..=highest_lean {
    invariant trials.size == lean - 25
    invariant every i, trial in trials {
      trial.lean == 25 + i and trial == Trial.of(pair, way, 25 + i)
    }

    trials.push(Trial.of(pair, way, lean))
  }

  prove every lean in 25..=75 { trials[lean - 25] == Trial.of(pair, way, lean) }
  best = choose(trials)
  prove 25 <= best.lean <= 75
  prove best == Trial.of(pair, way, best.lean)
  best.lean
}

pub fn balanced(design: Design) -> Design {
  claim result.word == design.word and result.partner == design.partner
  claim every i, tuning in result.tunings { tuning.way == design.tunings[i].way }
  claim every i, pair in design.pairs() {
    (way, lean) = (design.tunings[i].way, result.tunings[i].lean)
    if ways.has_slider(pair, way) {
      lean == best_lean(pair, way) and is_best(pair, way, lean)
    } else {
      lean == design.tunings[i].lean
    }
  }

  var made = copy design
  for position, pair in design.pairs() {
    way = design.tunings[position].way
    if ways.has_slider(pair, way) {
      made.tune(position, Tuning { way, lean: best_lean(pair, way) })
    }
  }

  made
}

pub proof fn twice_is_the_same_as_once(design: Design) {
  claim if balanced(design) returns once and balanced(once) returns twice { twice == once }
}
