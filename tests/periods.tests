// Describes series whose points name their periods.
import narrate { Options, Point, Problem, Thresholds, Unit, Wording }
import ../src/samples { daily, headline, paragraph }

const usual = Options { wording: Wording { preposition: "on" } }

fn positions(periods: [List<F64?>]) -> List<List<Size>> {
  narrate.describe(daily(periods)).sentences.map(sentence => sentence.positions)
}

fn points_naming(names: [Text?]) -> List<Point> {
  names.map(period => Point { label: "then", value: 1.0, period })
}

test "if any point names a period, they all must, and none may be blank" {
  expect narrate.describe(points_naming(["Jan", " ", none])) fails :blank_period(1)
  expect narrate.describe(points_naming([none, "Jan", "Jan"])) fails :blank_period(0)
  expect narrate.describe(points_naming(["Jan", "Jan", none])) fails :blank_period(2)
  expect narrate.describe(points_naming([each("", "\u{a0}\t")])) fails :blank_period(0)
  expect Problem.blank_period(2).text().starts_with("the period at position 2 is blank or absent")
}

test "any other problem comes before a blank period" {
  points = points_naming([none, "Jan", "Jan"])
  no_subject = Options { wording: Wording { subject: " " } }
  expect narrate.describe(points, no_subject) fails :blank_wording(:subject)
  expect narrate.describe(points + [Point { label: "", value: 1.0 }]) fails :blank_label(3)
  expect narrate.describe(points + [Point { label: "now", value: F64.nan() }]) fails :not_finite(3)
}

test "changes are between averages, and extremes are those of single points" {
  periods: List<List<F64?>> = [[10.0, 30.0], [50.0, 20.0, 35.0], [70.0, 30.0]]
  expect paragraph(daily(periods), usual)
    == "The value rose sharply, by 150%, from an average of 20 in Jan to an average of 50 in Mar. "
      + "It was highest on 1 Mar, at 70, and lowest on 1 Jan, at 10."
  expect positions(periods) == [[0, 1, 2, 3, 4, 5, 6], [0, 5]]
}

test "a name that comes back later is another period" {
  points = daily([[1.0, 3.0], [8.0], [3.0, 5.0]])
    .map(point => Point { ..point, period: if point.period == "Feb" { "recess" } else { "term" } })
  described = narrate.describe(points, usual)
  expect described.text()
    == "Overall, the value doubled from an average of 2 in term to an average of 4 in term. "
      + "It quadrupled from an average of 2 in term to an average of 8 in recess. "
      + "It then halved from an average of 8 in recess to an average of 4 in term. "
      + "It was highest on 1 Feb, at 8, and lowest on 1 Jan, at 1."
  expect described.sentences.map(sentence => sentence.positions)
    == [[0, 1, 2, 3, 4], [0, 1, 2], [2, 3, 4], [0, 2]]
}

test "a multiple of averages is exact, and its figures bear it out" {
  expect headline(daily([[1.0, 0.0, 0.0], [1.0, 1.0, 0.0]]), usual)
    == "The value doubled from an average of about 0.33 in Jan to an average of about 0.67 in Feb."
  expect headline(daily([[0.1, 0.2, 0.3], [0.5, 0.7]]), usual)
    == "The value tripled from an average of 0.2 in Jan to an average of 0.6 in Feb."
}

test "a change doesn't lead if it passes over values in a period with no average" {
  expect headline(daily([[10.0, 20.0], [25.0, 35.0], [5.0, none]]), usual)
    == "Among the recorded values, the value was highest on 2 Feb, at 35, "
      + "and lowest on 1 Mar, at 5."
  expect headline(daily([[10.0, 20.0], [25.0, 35.0], [none, none]]), usual)
    == "The value doubled from an average of 15 in Jan to an average of 30 in Feb."
}

test "a headline keeps its trend if an unfinished period is left out" {
  finished: List<List<F64?>> = [[10.0, 10.0], [20.0, 20.0], [30.0, 30.0]]
  expect headline(daily(finished + [[40.0, none]]), usual)
    .starts_with("Among the recorded values, the value was highest ")
  expect headline(daily(finished), usual)
    == "The value tripled from an average of 10 in Jan to an average of 30 in Mar."
}

test "equal averages aren't called steady" {
  periods: List<List<F64?>> = [[10.0, 30.0], [25.0, 15.0], [40.0, 60.0], [22.0, 18.0]]
  expect paragraph(daily(periods), Options { ..usual, max_sentences: 5 })
    == "The value averaged 20 in Jan and again in Apr, but varied in between. "
      + "It averaged 20 in each period from Jan to Feb. "
      + "It then rose sharply, by 150%, from an average of 20 in Feb to an average of 50 in Mar. "
      + "It then fell sharply, by 60%, from an average of 50 in Mar to an average of 20 in Apr. "
      + "It was highest on 2 Mar, at 60, and lowest on 1 Jan, at 10."
}

test "a unit with no places takes them from the recorded values" {
  periods: List<List<F64?>> = [[-3.5, 1.5], [6.0, 9.5, 8.0]]
  options = Options {
    ..usual,
    thresholds: Thresholds { slight_below: 2.0, sharp_from: 8.0, measure: :amount },
    unit: Unit { suffix: "°C" },
    change_unit: Unit { suffix: " degrees" },
  }

  expect paragraph(daily(periods), options)
    == "The value rose sharply, by about 8.8 degrees, "
      + "from an average of -1.0°C in Jan to an average of about 7.8°C in Feb. "
      + "It was highest on 2 Feb, at 9.5°C, and lowest on 1 Jan, at -3.5°C."
  expect headline(daily(periods), usual)
    == "The value rose from an average of -1.0 in Jan to an average of about 7.8 in Feb."
}

test "a small average keeps two significant digits, unless the unit has places" {
  periods: List<List<F64?>> = [[0.0, 1.0, 1.0, 1.0, 4.0], [0.0, 1.0, 1.0, 4.0]]
  rose = "The value rose by about 7.1% from an average of"
  expect paragraph(daily(periods), usual)
    == "{rose} 1.4 in Jan to an average of 1.5 in Feb. "
      + "It was highest on 5 Jan and 4 Feb, tied at 4.0, "
      + "and lowest on 1 Jan and 1 Feb, tied at 0.0."
  expect headline(daily(periods), Options { ..usual, unit: Unit { places: 0 } })
    == "{rose} about 1 in Jan to an average of about 2 in Feb."
}

test "only an exact average can do with one significant digit" {
  expect headline(daily([[1.0, 0.0, 1.0, 0.0], [0.0, 1.0, 0.0, 1.0]]), usual)
    == "The value averaged 0.5 in each period from Jan to Feb."
  expect headline(daily([[1.0, 0.0, 1.0], [0.0, 1.0, 1.0]]), usual)
    == "The value averaged about 0.67 in each period from Jan to Feb."
}

test "a final zero counts as a significant digit" {
  expect headline(daily([[9.0, 10.0, 10.0]]), usual) == "The value averaged about 10 in Jan."
  expect headline(daily([List<F64?>.filled(24, 1.0) + [0.0]]), usual)
    == "The value averaged about 1.0 in Jan."
}

test "an amount between averages gets its significant digits by itself" {
  options = Options { ..usual, change_unit: Unit { suffix: " degrees" } }
  expect headline(daily([[20.0, 20.0], [22.0, 23.0]]), options)
    == "The value rose by 2.5 degrees "
      + "from an average of 20 in Jan to an average of about 23 in Feb."
}

test "the recorded values may ask for more places than a unit can" {
  expect headline(daily([[1e-300], [1.0]]), usual)
    .ends_with(" to an average of 1.{"0".repeat(300)} in Feb.")
}

test "periods change nothing if no two recorded values differ" {
  expect paragraph(daily([[5.0, 5.0], [5.0, 5.0]]), usual)
    == "The value held steady at 5 from 1 Jan to 2 Feb."

  points = daily([[0.5, none], [0.5, 0.5], [each(none, 0.5)]])
  plain = points.map(point => Point { ..point, period: none })
  expect narrate.describe(points) == narrate.describe(plain)
}

test "a single period's average is told first, with the data behind it" {
  described = narrate.describe(daily([[4.0, 5.0, 7.0]]), usual)
  expect described.text()
    == "The value averaged about 5.3 in Jan. "
      + "It was highest on 3 Jan, at 7.0, and lowest on 1 Jan, at 4.0."
  expect described.sentences[0].fact is :equal_averages([mean])
    and mean.period == "Jan"
    and mean.total() == "16"
    and mean.count == 3
}

test "equal averages that a gap parts are listed, and the rest are counted" {
  parted: List<List<F64?>> = [[10.0, 30.0], [none, none], [20.0]]
  expect headline(daily(parted), usual) == "The value averaged 20 in Jan and Mar."

  terse = Options { wording: Wording { max_labels: 2, period_preposition: "during" } }
  expect headline(daily(parted + [[20.0]]), terse)
    == "The value averaged 20 during Jan, Mar and 1 other period."
  expect headline(daily(parted + [[20.0], [20.0]]), terse)
    .ends_with(" Jan, Mar and 2 other periods.")
  expect positions(parted + [[20.0], [20.0]])[0] == [0, 1, 4, 5, 6]
}

test "equal averages that pass over a value rank after the missing data, but are told first" {
  periods: List<List<F64?>> = [[10.0, 30.0], [500.0, none]]
  extremes = "was highest on 1 Feb, at 500, and lowest on 1 Jan, at 10."
  missing = "Data is missing for 2 Feb, so there is no average for Feb."
  expect headline(daily(periods), usual) == "Among the recorded values, the value {extremes}"
  expect paragraph(daily(periods), Options { ..usual, max_sentences: 2 })
    == "Among the recorded values, the value {extremes} {missing}"
  expect paragraph(daily(periods), Options { ..usual, max_sentences: 3 })
    == "The value averaged 20 in Jan. Among the recorded values, it {extremes} {missing}"

  // They still rank above the steady spell from Mar to May.
  parted: List<List<F64?>> = [[10.0, 30.0], [99.0, none], [20.0], [20.0], [20.0]]
  expect paragraph(daily(parted), Options { ..usual, max_sentences: 3 })
    .starts_with("The value averaged 20 in Jan, Mar, Apr and 1 other period. Among ")
  expect positions(parted)[0] == [0, 1, 4, 5, 6]
}

test "a period with a missing point is a gap, and is named" {
  periods: List<List<F64?>> = [
    [10.0, 20.0],
    [40.0, 30.0],
    [90.0, none, 50.0],
    [30.0, 20.0],
    [20.0, 24.0],
  ]
  expect paragraph(daily(periods), usual)
    == "The value rose sharply, by about 133.3%, "
      + "from an average of 15 in Jan to an average of 35 in Feb. "
      + "It fell by 12% from an average of 25 in Apr to an average of 22 in May. "
      + "Among the recorded values, it was highest on 1 Mar, at 90, and lowest on 1 Jan, at 10. "
      + "Data is missing for 2 Mar, so there is no average for Mar."
  expect positions(periods) == [[0, 1, 2, 3], [7, 8, 9, 10], [0, 4], [5]]
}

test "averages that rose by half of their range across a gap have their best rise told" {
  before = [100.0, 90.0, 80.0, 70.0, 110.0, 100.0, 90.0, 80.0]
  periods = before.map(value => List<F64?>.filled(2, value)) + [[120.0, none], [130.0, 130.0]]
  expect paragraph(daily(periods), Options { ..usual, max_sentences: 3 })
    == "The value rose sharply, by about 57.1%, "
      + "from an average of 70 in Apr to an average of 110 in May. "
      + "Among the recorded values, it was highest on 1 Oct and 2 Oct, tied at 130, "
      + "and lowest on 1 Apr and 2 Apr, tied at 70. "
      + "Data is missing for 2 Sep, so there is no average for Sep."
}

test "an unfinished last period lets a stretch lead, if the averages moved by half their range" {
  earlier: List<List<F64?>> = [[50.0], [100.0], [95.0], [90.0], [85.0], [80.0]]
  three = Options { ..usual, max_sentences: 3 }
  expect paragraph(daily(earlier + [[75.0], [60.0, none]]), three)
    == "The value doubled from an average of 50 in Jan to an average of 100 in Feb. "
      + "Among the recorded values, it was highest on 1 Feb, at 100, and lowest on 1 Jan, at 50. "
      + "Data is missing for 2 Aug, so there is no average for Aug."
  expect paragraph(daily(earlier + [[74.0], [60.0, none]]), three).starts_with(
    "The value fell sharply, by 26%, from an average of 100 in Feb to an average of 74 in Jul. "
  )
}

test "neighboring periods with no average are named together, and the rest are counted" {
  periods: List<List<F64?>> = [[none, 1.0], [2.0, none], [3.0], [none, none, none]]
  expect paragraph(daily(periods), usual)
    .ends_with(" 1 Jan, 2 Feb and 1 Apr to 3 Apr, so there is no average for Jan to Feb and Apr.")
  expect paragraph(daily(periods), Options { wording: Wording { max_labels: 1 } }).ends_with(
    " 1 Jan and 4 other points, so there is no average for Jan to Feb and 1 other period."
  )
}

test "if no period has an average, only the extremes and the gaps are told" {
  expect paragraph(daily([[1.5, none], [none, 2.0]]), usual)
    == "Among the recorded values, the value was highest on 2 Feb, at 2.0, "
      + "and lowest on 1 Jan, at 1.5. "
      + "Data is missing for 2 Jan to 1 Feb, so there is no average for Jan to Feb."
}
