import ./helpers { any_form, form }

test "an n is a u turned over" {
  fit = Fit.of(form("n", "small"), form("u", "small"))
  expect fit.shared.size == 2 and fit.upright_only.is_empty() and fit.turned_only.is_empty()
  expect fit.mismatch < 0.1
}

test "a b is a q turned over, and not a d or a p, which are its reflections" {
  b = form("b", "small")
  expect Fit.of(b, form("q", "small")).mismatch < 0.1
  expect Fit.of(b, form("d", "small")).mismatch > 50.0
  expect Fit.of(b, form("p", "small")).mismatch > 50.0
}

test "an A shares its legs with a V, and keeps its crossbar to itself" {
  a = form("a", "capital")
  fit = Fit.of(a, form("v", "small"))
  expect fit.shared.size == 2 and fit.upright_only == [a[2]] and fit.turned_only.is_empty()
}

test "an I lines up with one side of a wider letter" {
  fit = Fit.of(form("h", "capital"), form("i", "capital"))
  expect fit.shared.size == 1 and fit.shared[0].turned.points[0].x.abs().is_near(30.0, 0.001)
}

test "the best joins aren't found by taking the best one first" {
  joins = [(0, 0, 10.0), (0, 1, 8.0), (1, 0, 7.0)].map(((upright, turned, saving)) => Join {
    upright,
    turned,
    is_reversed: false,
    saving,
  })

  expect best_joins(joins).map(join => join.saving) == [8.0, 7.0]
}

test "every stroke of both forms is used once" (first: u8, second: u8) {
  (a, b) = (any_form(first), any_form(second))
  fit = Fit.of(a, b)
  expect fit.shared.size >= 1
  expect fit.shared.size + fit.upright_only.size == a.size
  expect fit.shared.size + fit.turned_only.size == b.size
  expect fit.mismatch.is_near(Fit.of(b, a).mismatch, 0.01)
}

test "two r's share a stem, back to back" {
  fit = Fit.of(form("r", "small"), form("r", "small"))
  expect fit.shared.size == 1 and fit.upright_only.size == 1 and fit.turned_only.size == 1
  expect fit.shared[0].upright.points[0].distance(fit.shared[0].turned.points[0]) < 0.001
}
