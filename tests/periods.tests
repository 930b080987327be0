// Describes series whose points name their periods.
import narrate { Options, Point, Problem, Wording }

fn in_periods(names: [Text?]) -> List<Point> {
  names.map(period => Point { label: "then", value: 1.0, period })
}

test "if any point names a period, they all must, and none may be blank" {
  expect narrate.describe(in_periods(["Jan", " ", none])) fails :blank_period(1)
  expect narrate.describe(in_periods([none, "Jan", "Jan"])) fails :blank_period(0)
  expect narrate.describe(in_periods(["Jan", "Jan", none])) fails :blank_period(2)
  expect narrate.describe(in_periods([each("", "\u{a0}\t")])) fails :blank_period(0)
  expect Problem.blank_period(2).text().starts_with("the period at position 2 is blank or absent")
}

test "any other problem comes before a blank period" {
  points = in_periods([none, "Jan", "Jan"])
  no_subject = Options { wording: Wording { subject: " " } }
  expect narrate.describe(points, no_subject) fails :blank_wording(:subject)
  expect narrate.describe(points + [Point { label: "", value: 1.0 }]) fails :blank_label(3)
  expect narrate.describe(points + [Point { label: "now", value: F64.nan() }]) fails :not_finite(3)
}
