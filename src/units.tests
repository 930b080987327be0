fn written(value: F64, unit: Unit) -> Text { written_pair(value, value, unit).0 }

fn written_pair(first: F64, second: F64, unit: Unit) -> (Text, Text) {
  places = places_for([first, second], [], unit)
  (write(Exact.of(first), places, unit), write(Exact.of(second), places, unit))
}

expect written(-1234.5, Unit { prefix: "$", places: 2 }) == "-$1,234.50"
expect written(-0.0, Unit { suffix: "°C" }) == "0°C"
expect written(3.14159, Unit {}) == "3.14159"
expect written(3.14159, Unit { places: 2 }) == "about 3.14"

test "only one of something is singular" {
  visits = Unit { suffix: " visits", singular_suffix: " visit" }
  expect [0.0, 1.0, 1.5].map(value => written(value, visits))
    == ["0 visits", "1 visit", "1.5 visits"]
}

test "rounding never makes a number look like zero, or like the one beside it" {
  whole = Unit { places: 0 }
  expect written(0.0042, whole) == "about 0.004"
  expect written(4.2e-300, whole) == "about 0.{"0".repeat(299)}4"
  expect written_pair(3.012, 3.04, whole) == ("about 3.01", "3.04")
  expect written_pair(3.2, 3.2, whole) == ("about 3", "about 3")
}

test "the smallest floats get the places that their ratio needs" {
  expect places_for([1.4e-300, 2.8e-300], [(1.4e-300, 2.8e-300)], Unit { places: 0 }) == 301
  expect places_for([1e-323, 5e-324], [(1e-323, 5e-324)], Unit { places: 0 }) == 324
}

test "an amount gets more places only if it would look like zero" {
  expect write_amount(Exact.of(0.0042), Unit { places: 0 }) == "about 0.004"
  expect write_amount(Exact.of(1.0042), Unit { places: 0 }) == "about 1"
  expect write_amount(Exact.of(0.0052), Unit { places: 0 }) == "about 0.01"
  expect write_amount(Exact.of(5.2e-300), Unit { places: 2 }) == "about 0.{"0".repeat(298)}1"
}

test "two values are written alike only if they're equal" (a: F64, b: F64, places: u8?) {
  if not (a.is_finite() and b.is_finite()) { return }
  (first, second) = written_pair(a, b, Unit { places })
  expect (first.trim_prefix("about ") == second.trim_prefix("about ")) == (a == b)
}
