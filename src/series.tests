import ./samples { monthly }

test "an extreme has every position that ties for it" {
  expect extremes(monthly([none, 3.0, -1.0, 3.0, none, 2.0])) == Extremes {
    highest: Level { value: 3.0, positions: [1, 3] },
    lowest: Level { value: -1.0, positions: [2] },
  }
}

test "values that are only close don't tie, and the two zeros do" {
  expect extremes(monthly([0.3, 0.1 + 0.2, 0.0, -0.0])) == Extremes {
    highest: Level { value: 0.1 + 0.2, positions: [1] },
    lowest: Level { value: 0.0, positions: [2, 3] },
  }
}

expect extremes(monthly([])) is none
expect extremes(monthly([none, none])) is none
expect missing_positions(monthly([none, 0.0, none])) == [0, 2]
