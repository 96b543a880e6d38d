// Compares one letter form with another that has been turned over, and decides which of their
// strokes can be drawn as one.
import ./geometry { Point, Span, Stroke, points_per_stroke }

// A stroke of each letter. Both run in the same direction, so their points correspond.
pub data SharedStroke { upright: Stroke, turned: Stroke }

// All of these strokes are placed as they're seen when the card is upright.
pub data Fit {
  shared: List<SharedStroke>,
  upright_only: List<Stroke>,
  turned_only: List<Stroke>,
  // This is 0 if the forms are the same shape, and about 100 if they have little in common.
  mismatch: F64,
}

// The costs below are roughly the length of ink that's in the wrong place. Their constants were
// tuned by eye, on a sheet of all the pairs.

// A stroke that's moved this far costs as much as its own length.
const tolerated_distance = 38.0
const cost_of_bending = 0.9

fn sharing_cost(a: Stroke, b: Stroke) -> F64 {
  (a_length, b_length) = (a.length(), b.length())
  var moved = 0.0, bent = 0.0
  for i in 0..points_per_stroke {
    moved += a.points[i].distance_squared(b.points[i])
    if i > 0 {
      bent += heading(a, a_length, i).distance_squared(heading(b, b_length, i))
    }
  }

  wrongness = moved / (tolerated_distance * tolerated_distance) + cost_of_bending * bent
  ((a_length + b_length) / 2.0 + 20.0) * wrongness / F64(points_per_stroke)
}

// The direction in which the pen arrives at a point, with a length of about 1.
fn heading(stroke: Stroke, length: F64, i: Int) -> Point {
  stroke.points[i].minus(stroke.points[i - 1]).times(F64(points_per_stroke - 1) / length)
}

// A stroke that only one letter has is drawn as a hairline. A thin crossbar looks natural and a
// thin stem doesn't, so height costs extra.
fn hairline_cost(stroke: Stroke) -> F64 {
  var height = 0.0
  for i in 1..points_per_stroke {
    height += (stroke.points[i].y - stroke.points[i - 1].y).abs()
  }

  12.0 + 0.45 * stroke.length() + 0.5 * height
}

// A way to join two strokes, and how much cheaper it is than leaving both as hairlines.
data Join { upright: Size, turned: Size, is_reversed: Bool, saving: F64 }

fn possible_joins(upright: [Stroke], turned: [Stroke]) -> List<Join> {
  var joins = List<Join>()
  for j, b in turned {
    backward = b.reversed()
    for i, a in upright {
      (with_it, against_it) = (sharing_cost(a, b), sharing_cost(a, backward))
      saving = hairline_cost(a) + hairline_cost(b) - min(with_it, against_it)
      joins.push(Join { upright: i, turned: j, is_reversed: against_it < with_it, saving })
    }
  }

  joins
}

fn total_saving(joins: [Join]) -> F64 {
  var total = 0.0
  for join in joins { total += join.saving }
  total
}

// Finds the joins that save the most, using no stroke twice. A form has four strokes at most, so
// every choice can be tried.
fn best_joins(joins: [Join]) -> List<Join> {
  first = joins.first() else return []
  without_first = best_joins(joins[1..])
  others = joins[1..].filter(join => join.upright != first.upright and join.turned != first.turned)
  with_first = [first] + best_joins(others)
  if total_saving(with_first) > total_saving(without_first) { with_first } else { without_first }
}

// The forms always share a stroke, however poorly, since the hairlines have to hang from something.
fn choose_joins(joins: [Join]) -> List<Join> {
  useful = joins.filter(join => join.saving > 0.0)
  if not useful.is_empty() { return best_joins(useful) }
  [joins.max_by(join => join.saving) else panic("every form has a stroke")]
}

fn fit_in_place(upright: [Stroke], turned: [Stroke]) -> Fit {
  joins = choose_joins(possible_joins(upright, turned))
  var fit = Fit { shared: [], upright_only: [], turned_only: [], mismatch: 0.0 }
  var cost = -total_saving(joins)
  for join in joins {
    stroke = turned[join.turned]
    fit.shared.push(SharedStroke {
      upright: upright[join.upright],
      turned: if join.is_reversed { stroke.reversed() } else { stroke },
    })
  }

  for i, stroke in upright {
    cost += hairline_cost(stroke)
    if not joins.any(join => join.upright == i) { fit.upright_only.push(stroke) }
  }

  for i, stroke in turned {
    cost += hairline_cost(stroke)
    if not joins.any(join => join.turned == i) { fit.turned_only.push(stroke) }
  }

  length = min(geometry.total_length(upright), geometry.total_length(turned))

  // Rounding can leave the cost of a perfect fit just below zero.
  fit.mismatch = 100.0 * (max(cost, 0.0) / (length + 150.0)).sqrt()
  fit
}

// Takes both forms the right way up, and turns the second. It's tried in the middle of the first
// and against each side, and also back to back, which is how two r's can share a stem.
pub fn Fit.of(upright: [Stroke], other: [Stroke]) -> Fit {
  turned = geometry.turn(other)
  (a, b) = (Span.of(upright).right, Span.of(other).right)
  offsets = [0.0, a - b, b - a, a + b, -a - b]
  fits = offsets.map(offset => fit_in_place(upright, geometry.shift(turned, offset)))
  fits.min_by(fit => fit.mismatch) else panic("there are five offsets")
}
