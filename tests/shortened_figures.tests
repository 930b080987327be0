// Checks every figure of a shortened description against a plain model, written from "Large
// numbers" in README.md. It shares no logic with the package. Values are drawn in whole tenths, and
// a period has at most four. The model works in the numbers of model_numbers.tests.
import narrate { Options, Point, Sentence, Unit }
import random
import ./model_numbers {
  divides_to, is_coarse, last_place, of_value, one, rounded, times_in, values_behind,
}

const million = 1_000_000 * one

data Model { full_places: Int, short_places: Int, drops_zeros: Bool }

fn Model.rounded(self, value: i128) -> i128 {
  (scale, word) = scale_for(value)
  rounded(value, if word == "" { @full_places } else { @short_places }, scale)
}

fn scale_for(value: i128) -> (i128, Text) {
  if value.abs() >= million * 1_000_000 { return (million * 1_000_000, " trillion ") }
  if value.abs() >= million * 1_000 { return (million * 1_000, " billion ") }
  if value.abs() >= million { (million, " million ") } else { (one, "") }
}

// The unit puts angle brackets around a figure.
fn Model.written(self, value: i128) -> Text {
  shown = @rounded(value)
  is_short = value.abs() >= million
  (scale, word) = scale_for(if is_short { shown } else { value })
  places = if is_short { @short_places } else { @full_places }
  var figure = Int(shown.abs() / scale).with_commas()
  if places > 0 {
    figure += ".{Int(shown.abs() % scale / last_place(places, scale)).zero_pad(places)}"
  }

  if is_short or @drops_zeros { figure = figure.without_trailing_zeros() }
  about = if shown == value { "" } else { "about " }
  "{about}{if value < 0 { "-" } else { "" }}<{figure}{word}>"
}

fn Model.blurs(self, these: [i128], those: [i128]) -> Bool {
  these.any(this => those.any(that => this != that and @rounded(this) == @rounded(that)))
}

fn Model.belies(self, sentence: Sentence) -> Bool {
  [low, high] = values_behind(sentence).sorted() else return false
  times_in(sentence.text) is some(times) and not divides_to(times, @rounded(high), @rounded(low))
}

// Adds places until nothing misleads, first to the numbers in full and then to the others.
fn Model.settle(edit self, sentences: [Sentence], keeps_two_digits: Bool) {
  averages = sentences.filter(each => each.fact is not :extremes(_)).flat_map(values_behind)
  while keeps_two_digits and averages.any(mean => is_coarse(mean, @full_places)) {
    @full_places += 1
  }

  values = sentences.flat_map(values_behind) + [0]
  small = values.filter(value => value.abs() < million)
  all_small = sentences.filter(each => values_behind(each).all(value => small.has(value)))
  while @blurs(small, values) or all_small.any(each => @belies(each)) { @full_places += 1 }
  while @blurs(values, values) or sentences.any(each => @belies(each)) { @short_places += 1 }
}

fn figures_in(text: Str) -> List<Text> {
  text.split('>').filter_map(part => {
    (before, figure) = part.cut('<')
    about = if before.trim_suffix("-").ends_with("about ") { "about " } else { "" }
    "{about}{if before.ends_with("-") { "-" } else { "" }}<{try figure}>"
  })
}

// Each is near the edge of a scale, a tie or an earlier value, or else is a multiple of the last.
fn drawn_tenths(edit rng: random.Rng) -> List<Int> {
  var tenths = List<Int>()
  for _ in 0..=rng.below(6) {
    scale = [10_000_000, -10_000_000][rng.below(4) / 3] * 1000.pow(rng.below(5) / 2)
    nudge = (rng.below(19) - 9) * 10.pow(rng.below(2) * rng.below(11))
    last = tenths.last() else (5_000_000 + rng.below(9_000_000))
    tenths.push(match rng.below(8) {
      0 | 1 => scale + nudge
      2 => scale / 20 * rng.below(60) + rng.below(3) - 1
      3 | 4 if last.abs() < 10.pow(14) => last * (2 + rng.below(3))
      5 => last / 2
      6 => nudge
      else => last + nudge
    })
  }

  tenths
}

fn drawn_points(edit rng: random.Rng, has_periods: Bool) -> List<Point> {
  var points = List<Point>()
  for index, level in drawn_tenths(edit rng) {
    period: Text? = if has_periods { "period {index}" } else { none }
    for at in 0..=if has_periods { rng.below(4) } else { 0 } {
      value = F64(level + if at == 1 { rng.below(3) - 1 } else { 0 }) / 10.0
      points.push(Point {
        label: "then",
        value: if rng.below(20) == 0 { none } else { value },
        period,
      })
    }
  }

  points
}

test "shortened figures are correctly rounded, to one place unless that would mislead" (
  seed: u64,
  has_periods: Bool,
) {
  var rng = random.new(seed)
  for _ in 0..40 {
    points = drawn_points(edit rng, has_periods)
    places: u8? = if rng.below(3) == 0 { none } else { u8(rng.below(5) / 2) }
    unit = Unit { prefix: "<", suffix: ">", places, shortens: true }
    sentences =
      narrate.describe(points, Options { max_sentences: 1 + rng.below(8), unit }).sentences

    recorded = points.filter_map(point => point.value.map(of_value))
    most = if recorded.all(value => value.abs() >= million or value % one == 0) { 0 } else { 1 }
    has_averages = has_periods and Set.of(recorded).size > 1
    var model = Model {
      full_places: places.map(given => Int(given)) else most,
      short_places: 1,
      drops_zeros: places is none and not has_averages,
    }

    model.settle(sentences, keeps_two_digits: places is none and has_averages)
    for sentence in sentences {
      expect figures_in(sentence.text) == values_behind(sentence).map(value => model.written(value))
    }
  }
}

test "shortening changes no fact or position, and no word where every number is small" (
  seed: u64,
  has_periods: Bool,
  extra: List<F64>,
  places: u8?,
) {
  var rng = random.new(seed)
  period: Text? = if has_periods { "the rest" } else { none }
  points = drawn_points(edit rng, has_periods)
    + extra.filter(value => value.is_finite()).map(value => Point { label: "now", value, period })
  (plain, short) = (Unit { places }, Unit { places, shortens: true })
  usual = Options { max_sentences: rng.below(9), unit: plain, change_unit: each(none, plain) }
  options = Options { ..usual, unit: short, change_unit: usual.change_unit.map(_ => short) }
  expect narrate.describe(points, options).sentences.map(each => (each.fact, each.positions))
    == narrate.describe(points, usual).sentences.map(each => (each.fact, each.positions))

  small = points.filter(point => point.value is not some(value) or value.abs() < 5e5)
  expect narrate.describe(small, options) == narrate.describe(small, usual)
}

// Gaps keep the large values apart, so none shares an average or a change with a small one.
test "the decimals of large values change no figure that's written in full" (
  small: List<i16>,
  large: List<(i32, u16)>,
  has_periods: Bool,
) {
  described = [0.0, 1.0].map(weight => {
    var values: List<F64?> = small.map(hundredths => some(F64(hundredths) / 100.0)) + [none]
    for (whole, part) in large {
      size = 2e6 + F64(whole).abs() + weight * F64(part) / 65_537.0
      values.append([none, if whole < 0 { -size } else { size }])
    }

    points = List.filled_by(values.size, at => Point {
      label: "then",
      value: values[at],
      period: if has_periods { "period {at / 2}" } else { none },
    })

    unit = Unit { prefix: "<", suffix: ">", shortens: true }
    text = narrate.describe(points, Options { max_sentences: values.size + 3, unit }).text()
    figures_in(text).filter(figure => not figure.contains("illion"))
  })

  expect described[0] == described[1]
}
