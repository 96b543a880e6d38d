import ./designs { design_of }
import ./words { known }

test "the first letter pairs with the partner's last" {
  pairs = design_of("home", "away").pairs().map(pair => "{pair.upright.name}{pair.turned.name}")
  expect pairs == ["hy", "oa", "mw", "ea"]
}

expect Design.of(known("home"), known("abroad")) is none

test "tuning changes one shape, and a reset puts it back" {
  var design = design_of("home", "away")
  design.tune(1, Tuning { lean: 20 })
  expect design.tunings.map(tuning => tuning.lean) == [50, 20, 50, 50]
  expect design.is_tuned()
  design.reset()
  expect design == design_of("home", "away")
}
