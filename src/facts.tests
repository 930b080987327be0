import ./samples { monthly, outline }

fn found_in(values: [F64?]) -> Text { outline(find(monthly(values), [], Thresholds {})) }

test "a series that turns has an overall change as well as its stretches" {
  expect found_in([1.0, 3.0, 2.0])
    == "stretch [0, 1]; stretch [1, 2]; overall [0, 1, 2]; extremes [0, 1]"
  expect found_in([3.0, 2.0, 1.0]) == "stretch [0, 1, 2]; extremes [0, 2]"
}

test "a gap in the middle rules out an overall change, and one at an end doesn't" {
  expect found_in([1.0, 2.0, none, 3.0, 4.0])
    == "stretch [0, 1]; stretch [3, 4]; extremes [0, 4]; missing [2]"
  expect found_in([none, 1.0, 3.0, 2.0, none]).contains("overall [1, 2, 3]")
}

test "nothing is highest when all the values are the same" {
  expect found_in([5.0, 5.0]) == "stretch [0, 1]"
  expect found_in([5.0]) == "constant [0]"
  expect found_in([5.0, none, 5.0]) == "constant [0, 2]; missing [1]"
}

expect found_in([]) == "no_data []"
expect found_in([none, none]) == "no_data [0, 1]"
