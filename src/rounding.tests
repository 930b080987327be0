const wholes = Unit { places: 0 }

fn written(value: F64, unit: Unit) -> Text { written_pair(value, value, unit).0 }

fn written_pair(first: F64, second: F64, unit: Unit) -> (Text, Text) {
  places = shared_places(Numbers { values: [first, second] }, unit, none)
  (units.write(Exact.of(first), places, unit), units.write(Exact.of(second), places, unit))
}

fn written_amount(amount: Exact, unit: Unit) -> Text {
  units.write(amount, Rounding([], [], [], Unit {}, unit).amount_places(amount, unit), unit)
}

fn places_from_zero(numbers: Numbers) -> Size? { shared_places(numbers, wholes, none).in_full }

expect written(-1234.5, Unit { places: 2 }) == "-1,234.50"
expect written(3.14159, Unit {}) == "3.14159"
expect written(3.14159, Unit { places: 2 }) == "about 3.14"

test "rounding never makes a number look like zero, or like the one beside it" {
  expect written(0.0042, wholes) == "about 0.004"
  expect written(4.2e-300, wholes) == "about 0.{"0".repeat(299)}4"
  expect written_pair(3.012, 3.04, wholes) == ("about 3.01", "3.04")
  expect written_pair(3.2, 3.2, wholes) == ("about 3", "about 3")
}

test "the smallest floats get the places that their ratio needs" {
  expect places_for_multiple(1.4e-300, 2.8e-300) == 301
  expect places_for_multiple(1e-323, 5e-324) == 324
}

fn places_for_multiple(from: F64, to: F64) -> Size? {
  places_from_zero(Numbers { values: [from, to], multiples: [(Exact.of(from), Exact.of(to))] })
}

test "an average is told from the values around it, unless it equals one" {
  (third, half) = (Exact.whole(1).over(3), Exact.whole(2).over(4))
  expect places_from_zero(Numbers { values: [0.333], averages: [third] }) == 4
  numbers = Numbers { values: [0.5, 2.0], averages: [half, third, Exact.whole(2).over(6)] }
  expect places_from_zero(numbers) == 1
  cents = Places { in_full: 2 }
  expect units.write(third, cents, Unit {}) == "about 0.33"
    and units.write(half, cents, Unit {}) == "0.50"
  expect written_amount(Exact.whole(1).over(3000), Unit { places: 0 }) == "about 0.0003"
}

fn expect_clear_with_ample_places(pair: Pair, form: Form) {
  search = Search { form, beside: Places {} }
  ample = pair.ample_places(search)
  expect pair.is_clear_at(search, ample) and pair.is_clear_at(search, ample + 1)
}

test "the closest averages, and the smallest multiples, are clear with ample places" {
  count = each(1..=120) * each(1, 9_999)
  unit = Exact.of(each(1.0, 0.001))
  lower = unit.over(count + 1)
  for pair in [
    Pair { lower: Exact.whole(0), higher: lower },
    Pair { lower, higher: unit.over(count) },
    Pair { lower, higher: lower.times_int(each(2..=4)), must_keep_ratio: true },
  ] {
    expect_clear_with_ample_places(pair, :in_full)
  }
}

test "the closest large averages are clear with ample places" {
  count = each(1..=40) * each(1, 9_999)
  base = Exact.of(each(1e6, -2e9, 1e12, 1e20))
  lower = base.plus(each(Exact.whole(0), Exact.whole(1).over(count + 1)))
  pair = Pair { lower, higher: base.plus(Exact.whole(1).over(count)) }
  expect_clear_with_ample_places(pair, :shortened)
}

test "an amount gets more places only if it would look like zero" {
  expect written_amount(Exact.of(0.0042), Unit { places: 0 }) == "about 0.004"
  expect written_amount(Exact.of(1.0042), Unit { places: 0 }) == "about 1"
  expect written_amount(Exact.of(0.0052), Unit { places: 0 }) == "about 0.01"
  expect written_amount(Exact.of(5.2e-300), Unit { places: 2 }) == "about 0.{"0".repeat(298)}1"
}

test "two values are written alike only if they're equal" (a: F64, b: F64, places: u8?) {
  if not (a.is_finite() and b.is_finite()) { return }
  (first, second) = written_pair(a, b, Unit { places })
  expect (first.trim_prefix("about ") == second.trim_prefix("about ")) == (a == b)
}
