import ./samples { monthly, outline }

fn ranked(values: [F64?]) -> List<Fact> {
  points = monthly(values)
  rank(facts.find(points, [], change.Thresholds {}), points, [])
}

test "the overall change leads if it covers at least half of the range" {
  expect ranked([0.0, 10.0, 5.0])[0] is :overall(_)
  expect ranked([0.0, 10.0, 4.9])[0] is :extremes(_)
}

test "missing data ranks above any stretch" {
  expect outline(ranked([1.0, 9.0, none, 2.0, 3.0]))
    == "extremes [0, 1]; missing [2]; stretch [0, 1]; stretch [3, 4]"
}

test "extremes come last if they're just the two ends, but not if one is tied" {
  expect ranked([1.0, 5.0, 3.0, 9.0]).last() is some(:extremes(_))
  expect ranked([1.0, 9.0, 3.0, 9.0])[1] is :extremes(_)
}

test "a long steady spell outranks a small, short move" {
  expect outline(ranked([0.0, 10.0, 10.0, 10.0, 10.0, 9.0])[2..])
    == "stretch [0, 1]; stretch [1, 2, 3, 4]; stretch [4, 5]"
}

test "a stretch's share of the length is counted in steps" {
  // The rise has 1 of the 4 steps and the steady spell has 2, so they tie at 25% of the range.
  expect outline(ranked([0.0, 26.0, 26.0, 26.0, 100.0])[2..4])
    == "stretch [0, 1]; stretch [1, 2, 3]"
  expect outline(ranked([0.0, 24.0, 24.0, 24.0, 100.0])[2..4])
    == "stretch [1, 2, 3]; stretch [0, 1]"
}

test "the longer steady spell wins even if the series has no range" {
  expect outline(ranked([5.0, 5.0, 5.0, none, 5.0, 5.0])[2..])
    == "stretch [0, 1, 2]; stretch [4, 5]"
}

test "of two equal stretches, the later one wins" {
  expect outline(ranked([0.3, 0.4, none, 0.2, 0.3])[2..]) == "stretch [3, 4]; stretch [0, 1]"
}

test "the best facts are kept, and told in the order of the series" {
  best_first = ranked([1.0, 3.0, 2.0, 9.0])
  expect outline(fit(best_first, 3)) == "overall [0, 1, 2, 3]; stretch [0, 1]; stretch [2, 3]"
  expect fit(best_first, 0).is_empty()
  expect fit(best_first, 99).size == 5
}
