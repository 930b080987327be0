// Reads the figures out of whole descriptions, and checks their rounding against a plain model. It
// shares no logic with the package. The tests give values in whole ten-thousandths, with at most
// four in a period, and the model works in the numbers of model_numbers.tests.
import narrate { Options, Point, Sentence, Unit }
import random
import ../src/samples { every_series }
import ./model_numbers {
  divides_to, is_coarse, of_text, places_in, rounded, times_in, values_behind,
}

// A value, and how one sentence wrote it.
data Figure { value: i128, written: i128, places: Int, is_about: Bool, significant_digits: Int }

// What a sentence says with a word such as "doubled".
data Ratio { larger: Figure, smaller: Figure, times: Int }

fn point_of(value: Int?, period: Text? = none) -> Point {
  Point { label: "then", value: value.map(each => F64(each) / 1e4), period }
}

fn audit(values: [Int?], options: Options) {
  asked = options.unit.places else panic("the unit has places")
  audit_points(values.map(value => point_of(value)), options, asked)
}

fn audit_points(points: [Point], options: Options, asked: Int) {
  sentences = narrate.describe(points, options).sentences
  figures = sentences.flat_map(figures_in)
  for figure in figures {
    expect (figure.written == 0) == (figure.value == 0)
    expect figures.all(other => (other.written == figure.written) == (other.value == figure.value))
  }

  ratios = sentences.filter_map(ratio_in)
  for ratio in ratios {
    expect divides_to(ratio.times, ratio.larger.written, ratio.smaller.written)
  }

  // Only a caller who sets the places can have an average rounded to a single digit.
  averages = sentences
    .filter(each => options.unit.places is none and each.fact is not :extremes(_))
    .flat_map(figures_in)
  expect averages.all(figure => not figure.is_about or figure.significant_digits >= 2)

  var places = asked
  while not are_enough(places, figures, ratios)
      or averages.any(figure => is_coarse(figure.value, places)) {
    places += 1
  }

  for figure in figures {
    expect figure.places == places and figure.written == rounded(figure.value, places)
    expect figure.is_about == (figure.written != figure.value)
  }
}

fn are_enough(places: Int, figures: [Figure], ratios: [Ratio]) -> Bool {
  values = figures.map(figure => figure.value) + [0]
  are_apart = Set.of(values.map(value => rounded(value, places))).size == Set.of(values).size
  are_apart and ratios.all(ratio => {
    (larger, smaller) = (rounded(ratio.larger.value, places), rounded(ratio.smaller.value, places))
    divides_to(ratio.times, larger, smaller)
  })
}

// Each amount is rounded by itself.
fn audit_amounts(points: [Point], options: Options, given: u8?, by_default: Int) {
  change_unit = Unit { suffix: "lb", places: given }
  for sentence in narrate.describe(points, Options { ..options, change_unit }).sentences {
    [from, to] = values_behind(sentence) else continue
    if sentence.fact is :extremes(_) { continue }
    [amount] = figures_of([(to - from).abs()], sentence.text, "lb") else panic("it has an amount")
    expect given is not none or not amount.is_about or amount.significant_digits >= 2

    var places = given.map(asked => Int(asked)) else by_default
    while rounded(amount.value, places) == 0
        or (given is none and is_coarse(amount.value, places)) {
      places += 1
    }

    expect amount.places == places and amount.written == rounded(amount.value, places)
    expect amount.is_about == (amount.written != amount.value)
  }
}

fn ratio_in(sentence: Sentence) -> Ratio? {
  [from, to] = figures_in(sentence) else return none
  (larger, smaller) = if sentence.text.contains("halved") { (from, to) } else { (to, from) }
  Ratio { larger, smaller, times: try times_in(sentence.text) }
}

fn figures_in(sentence: Sentence) -> List<Figure> {
  figures_of(values_behind(sentence), sentence.text, "kg")
}

fn figures_of(values: [i128], text: Str, suffix: Str) -> List<Figure> {
  words = text.words().list()
  var figures = List<Figure>()
  for at, word in words {
    if not word.contains(suffix) { continue }
    digits = word.cut_text(suffix).0.replace(",", "")
    figures.push(Figure {
      value: values[figures.size],
      written: of_text(digits),
      places: places_in(digits),
      is_about: words[at - 1] == "about",
      significant_digits: significant_digits_in(digits),
    })
  }

  expect figures.size == values.size
  figures
}

fn significant_digits_in(digits: Str) -> Int {
  bare = digits.replace(".", "")
  bare.size - bare.skip(0, ascii_set("-0"))
}

// Each value is near zero or an earlier value, at any scale, so a close pair may be far apart in
// the series. Or else it's a multiple of the one before.
fn drawn_values(edit rng: random.Rng) -> List<Int?> {
  var values = List<Int?>()
  for _ in 0..rng.below(10) {
    anchors = values.filter_map(value => value) + [0]
    near = anchors[rng.below(anchors.size)] + (rng.below(199) - 99) * 10.pow(rng.below(5))
    values.push(match rng.below(12) {
      0 => none
      1 => anchors[rng.below(anchors.size)]
      2..=4 if values.last() is some(some(previous)) => previous * (2 + rng.below(3))
      5 | 6 if values.last() is some(some(previous)) => previous / 2
      else => near
    })
  }

  values
}

test "a description has the fewest places that mislead nobody" (seed: u64) {
  var rng = random.new(seed)
  for _ in 0..20 {
    options = Options {
      max_sentences: 1 + rng.below(10),
      unit: Unit { suffix: "kg", places: u8(rng.below(3)) },
      change_unit: if rng.below(4) == 0 { Unit { places: u8(rng.below(3)) } } else { none },
    }

    audit(drawn_values(edit rng), options)
  }
}

// A period's points are its level, and in some periods one of them is nudged. Its average is then
// close to them, and may never end.
test "an average that's shown is rounded as a value is" (seed: u64) {
  var rng = random.new(seed)
  for _ in 0..20 {
    var points = List<Point>(), recorded = Set<Int>()
    for index, level in drawn_values(edit rng) {
      nudge = (rng.below(3) - 1) * 10.pow(rng.below(5))
      for at in 0..=rng.below(4) {
        value = if at == 0 { level.map(whole => whole + nudge) } else { level else nudge }
        points.push(point_of(value, period: "period {index}"))
        if value is some(whole) { recorded.add(whole) }
      }
    }

    // Without averages, a unit with no places rounds nothing, so it's given some.
    places: u8? = if recorded.size > 1 and rng.below(2) == 0 { none } else { u8(rng.below(3)) }
    amount_places: u8? = if rng.below(2) == 0 { none } else { u8(rng.below(3)) }
    var most = 0
    while recorded.any(whole => whole % 10.pow(4 - most) != 0) { most += 1 }
    options = Options { max_sentences: 1 + rng.below(10), unit: Unit { suffix: "kg", places } }
    audit_points(points, options, asked: places.map(given => Int(given)) else most)
    if recorded.size > 1 {
      audit_amounts(points, options, amount_places, by_default: most)
    }
  }
}

test "every small multiple of an average is borne out" {
  count = each(1..=4)
  options = Options { max_sentences: each(1, 9), unit: Unit { suffix: "kg", places: 0 } }
  for total in [2, 14, 200, 10_000, 19_600, 20_400, 70_000] {
    for later in [total / 2, total * 2, total * 3, total * 4] {
      points = List.filled_by(count * 2, at => {
        value = if at == 0 { total } else if at == count { later } else { 0 }
        point_of(value, period: "period {at / count}")
      })

      audit_points(points, options, asked: 0)
    }
  }
}

// 1.49 and 1.51 differ with no places, but not with one. So do 1.449 and 1.451 with one, and two.
test "a place that parts one pair may join another" {
  choices: List<Int?> = [14_900, 15_100, 14_490, 14_510, 30_000, 31_000]
  for values in every_series(choices, size: 4) {
    audit(values, Options { max_sentences: 9, unit: Unit { suffix: "kg", places: 0 } })
  }
}

// These include quotients of just 1.95 and 2.05, from 19.6 and 20.4.
test "every small multiple is borne out, as a stretch and as an overall change" {
  options = Options { max_sentences: each(1, 9), unit: Unit { suffix: "kg", places: 0 } }
  for from in 200..300_000 by 200 {
    for to in [from / 2, from * 2, from * 3, from * 4] {
      audit([from, to], options)
      audit([from, to, from, to], options)
    }
  }
}

test "counts keep their averages, and the amounts between them, recognizable" {
  options = Options { max_sentences: each(1, 9), unit: Unit { suffix: "kg" } }
  counts = [each(2..=4), each(1..=4)]
  for first in -41..=41 by 2 {
    for second in [-4, 0, 2, 10, 38] {
      var points = List<Point>()
      for index, total in [first, second] {
        for at in 0..counts[index] {
          points.push(point_of(if at == 0 { total * 10_000 } else { 0 }, period: "period {index}"))
        }
      }

      audit_points(points, options, asked: 0)
      audit_amounts(points, options, given: none, by_default: 0)
    }
  }
}
