// Checks what's said of averages against the points, and against what's said of a plain series that
// has those averages as its values. tests/reader.tests checks the plain series in turn.
import narrate { Average, Measure, Options, Point, Sentence, Thresholds, Unit, Wording }
import random

// No period has more than four points, so twelve times its average is whole.
fn drawn_periods(edit rng: random.Rng) -> List<List<Int?>> {
  var level = rng.below(20) - 5
  List.filled_by(rng.below(12), _ => {
    level += rng.below(5) - 2
    List<Int?>.filled_by(1 + rng.below(4), _ => {
      if rng.below(40) == 0 { none } else { level + rng.below(3) }
    })
  })
}

fn points_of(periods: [List<Int?>], scale: Int) -> List<Point> {
  var points = List<Point>()
  for index, values in periods {
    for value in values {
      scaled = value.map(whole => F64(whole * scale))
      points.push(Point { label: "#{points.size}", value: scaled, period: "week-{index}" })
    }
  }

  points
}

fn total_of(values: [Int?]) -> Int? {
  if values.has(none) { none } else { values.filter_map(value => value).sum() }
}

fn twelve_times_the_averages(periods: [List<Int?>]) -> List<Point> {
  List.filled_by(periods.size, index => Point {
    label: "week-{index}",
    value: total_of(periods[index]).map(total => F64(total * 12 / periods[index].size)),
  })
}

fn varies(periods: [List<Int?>]) -> Bool {
  Set.of(periods.flat_map(values => values.filter_map(value => value))).size > 1
}

// With room for everything, and a subject that reads the same in any sentence.
fn all_sentences(points: [Point], options: Options) -> List<Sentence> {
  wording = Wording { subject: "it" }
  narrate.describe(points, Options { ..options, max_sentences: 99, wording }).sentences
}

fn thresholds_of(measure: Measure, scale: Int) -> Thresholds {
  step = if measure == :amount { F64(scale) } else { 10.0 }
  Thresholds { slight_below: step, sharp_from: step * 2.5, measure }
}

fn expect_true_of(mean: Average, periods: [List<Int?>]) {
  index = mean.period.trim_prefix("week-").to_int() else panic("a week has a number")
  expect mean.total().to_int() is some(total) and total == total_of(periods[index])
  expect mean.count == periods[index].size
  expect mean.start == periods[..index].sum(values => values.size)
}

test "each average is that of its period, and its changes are judged as values' are" (
  seed: u64,
  measure: Measure,
) {
  var rng = random.new(seed)
  periods = drawn_periods(edit rng)
  if not varies(periods) { return }
  told = all_sentences(points_of(periods, 1), Options { thresholds: thresholds_of(measure, 1) })
  options = Options { thresholds: thresholds_of(measure, 12) }
  plain = all_sentences(twelve_times_the_averages(periods), options)
  for sentence in told {
    match sentence.fact {
      :overall_of_averages(trend) | :stretch_of_averages(trend) => {
        expect_true_of(trend.change.from, periods)
        expect_true_of(trend.change.to, periods)
        expect plain.any(
          each => each.fact is :overall(twin) | :stretch(twin)
            and twin.stretch == trend.stretch
            and twin.change.direction == trend.change.direction
            and twin.change.strength == trend.change.strength
            and twin.change.percent == trend.change.percent
            and twin.change.multiple == trend.change.multiple
        )
      }
      :equal_averages(averages) => for mean in averages { expect_true_of(mean, periods) }
      else => expect sentence.fact is :extremes(_) | :missing(_)
    }
  }
}

fn reworded(text: Str) -> Text {
  if text.contains("held steady") {
    return text.replace("held steady at", "averaged").replace(" from ", " in each period from ")
  }

  text
    .replace("stood at", "averaged")
    .replace(" from ", " from an average of ")
    .replace(" to ", " to an average of ")
}

test "changes between averages read as those between values do, but say that they're averages" (
  seed: u64,
  measure: Measure,
  has_change_unit: Bool,
) {
  var rng = random.new(seed)
  periods = drawn_periods(edit rng)
  if not varies(periods) { return }
  options = Options {
    thresholds: thresholds_of(measure, 12),
    change_unit: if has_change_unit { Unit { suffix: " visits" } } else { none },
  }

  omits_values = periods.any(values => values.has(none) and values.any(value => value is not none))
  expected = all_sentences(twelve_times_the_averages(periods), options)
    .filter(each => each.fact is :stretch(_) or (each.fact is :overall(_) and not omits_values))
  told = all_sentences(points_of(periods, 12), options)
    .filter(each => each.fact is :overall_of_averages(_) | :stretch_of_averages(_))
  expect told.map(each => each.text) == expected.map(each => reworded(each.text))
}

test "any finite values can be described in periods" (drawn: List<(F64?, Bool)>, places: u8?) {
  points = drawn.map(((value, is_day)) => Point {
    label: "then",
    value: if value is some(number) and number.is_finite() { value } else { none },
    period: if is_day { "day" } else { "night" },
  })

  options = Options { unit: Unit { places }, change_unit: each(none, Unit { places }) }
  expect not all_sentences(points, options).is_empty()
}
