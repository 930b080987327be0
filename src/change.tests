fn measured(from: F64, to: F64) -> Change { Change.between(from, to, Thresholds {}) }

test "a multiple is named only when it's exact" {
  expect measured(21.0, 42.0).multiple == :doubled
  expect measured(0.1, 0.3).multiple == :tripled
  expect measured(2.5, 10.0).multiple == :quadrupled
  expect measured(7.0, 3.5).multiple == :halved
  expect measured(100.0, each(199.99999999999, 200.00000000001, 250.0, 49.9)).multiple is none
  expect measured(0.1, 0.1 * 3.0).multiple is none
}

test "a zero or negative base has no percentage, multiple or strength by percent" {
  change = measured(each(0.0, -0.0, -4.0), each(-8.0, -2.0, 0.0, 8.0))
  expect change.percent is none and change.multiple is none and change.strength is none
}

test "a percentage says how it was rounded" {
  expect measured(8.0, 9.0).percent == Percent { precision: :exactly, figure: "12.5" }
  expect measured(3.0, 5.0).percent == Percent { precision: :about, figure: "66.7" }
  expect measured(5.0, 0.0).percent == Percent { precision: :exactly, figure: "100" }
  expect measured(5.0, -5.0).percent == Percent { precision: :exactly, figure: "200" }
  expect measured(1e6, 1e6 + 1.0).percent == Percent { precision: :less_than, figure: "0.1" }
  expect measured(1e6, 1.0).percent == Percent { precision: :more_than, figure: "99.9" }
}

test "a change that's exactly at a threshold gets the stronger word" {
  expect measured(100.0, 104.99).strength == :slight
  expect measured(0.6, 0.63).strength == :moderate
  expect measured(100.0, 80.01).strength == :moderate
  expect measured(1.0, each(1.2, 0.8)).strength == :sharp  // In floats, both are just under 20%.
}

test "thresholds by amount work from any base" {
  degrees = Thresholds { slight_below: 1.0, sharp_from: 5.0, measure: :amount }
  expect strength_of(0.0, 0.5, degrees) == :slight
  expect strength_of(-3.0, -4.0, degrees) == :moderate
  expect strength_of(-3.0, 2.0, degrees) == :sharp
  expect strength_of(-3.0, -3.0, degrees) is none
}
