fn written(value: F64, unit: Unit, places: Size? = none) -> Text {
  write(Exact.of(value), Places { in_full: places }, unit)
}

expect written(-1234.5, Unit { prefix: "$" }, places: 2) == "-$1,234.50"
expect written(-0.0, Unit { suffix: "°C" }) == "0°C"

test "only one of something is singular" {
  visits = Unit { suffix: " visits", singular_suffix: " visit" }
  expect [0.0, 1.0, 1.5].map(value => written(value, visits))
    == ["0 visits", "1 visit", "1.5 visits"]
}
