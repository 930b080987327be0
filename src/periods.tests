import ./samples { daily, monthly }

// Writes each average as its total over its count, and where it starts.
fn outline(points: [Point]) -> Text {
  periods_in(points)
    .map(period => match period.value {
      some(mean) => "{mean.period} {mean.total()}/{mean.count} at {mean.start}"
      none => "{period.label} none"
    })
    .join("; ")
}

test "a period's total is exact, and it has none if any point is missing" {
  expect outline(daily([[0.1, 0.2, 0.3], [9.0, none], [-1234.25, -0.25], [-0.5, 0.5]]))
    == "Jan 0.6/3 at 0; Feb none; Mar -1234.5/2 at 5; Apr 0/2 at 7"
  expect outline(daily([[1e20, 0.001, -1e20]])) == "Jan 0.001/3 at 0"
  expect outline(daily([[1e308, 1.5e308]])) == "Jan 25{"0".repeat(307)}/2 at 0"
}

test "only neighbors with exactly the same name form a period" {
  names: List<Text> = ["a", "a", "A", "a ", "a"]
  points = List.filled_by(names.size, at => Point { label: "x", value: F64(at), period: names[at] })
  expect outline(points) == "a 1/2 at 0; A 2/1 at 2; a  3/1 at 3; a 4/1 at 4"
}

test "nothing is periods without periods, or if no two recorded values differ" {
  expect periods_in(monthly([1.0, 2.0])).is_empty()
  expect periods_in(daily([[0.0, none], [-0.0, 0.0]])).is_empty()
  expect periods_in(daily([[none]])).is_empty() and periods_in([]).is_empty()
}

test "averages are compared exactly, though their nearest floats are the same" {
  periods =
    periods_in(daily([[0.3333333333333333], [1.0, 0.0, 0.0], [0.5, 0.5, 1.0, 0.0, 0.0, 0.0]]))
  expect series.varies(periods[..2]) and not series.varies(periods[1..])
}
