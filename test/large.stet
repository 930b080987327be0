// Describes a million points in some costly shapes, and writes some very long descriptions.
// Quadratic work would take hours.
import narrate { Options, Point, Sentence, Unit }

const size = 1_000_000
const many_sentences = 100_000

fn check(name: Str, expected: Str, value_at: fn(Int) -> F64?) {
  points = List.filled_by(size, at => Point { label: "#{at}", value: value_at(at) })
  check_points(name, expected, points)
}

fn check_periods(name: Str, expected: Str, length: Int, value_at: fn(Int) -> F64?) {
  points = List.filled_by(size, at => Point {
    label: "#{at}",
    value: value_at(at),
    period: "period {at / length}",
  })

  check_points(name, expected, points)
}

fn check_points(name: Str, expected: Str, points: [Point]) {
  started = Clock.monotonic()
  text = narrate.describe(points).text()
  Console.print("{name} took {Clock.monotonic() - started}: {text}")
  if not text.contains(expected) { panic("the description above lacks what was expected") }
}

// Tells each step of a zigzag, and returns the sentences.
fn tell_every_step(name: Str, options: Options, value_at: fn(Int) -> F64) -> List<Sentence> {
  points = List.filled_by(many_sentences - 1, at => Point { label: "#{at}", value: value_at(at) })
  roomy = Options { ..options, max_sentences: many_sentences }
  started = Clock.monotonic()
  sentences = narrate.describe(points, roomy).sentences
  Console.print("{name} took {Clock.monotonic() - started}: {sentences.size} sentences")
  if sentences.size != many_sentences { panic("some sentences are missing") }
  sentences
}

// The zigzag's values all differ. Its first trough is 1, and `trough_at` gives the others.
fn check_places(name: Str, places: Size, trough_at: fn(Int) -> F64) {
  sentences = tell_every_step(name, Options { unit: Unit { places: 0 } }, at => {
    if at == 0 { 1.0 } else if at % 2 == 0 { trough_at(at / 2) } else { F64(size + at) }
  })

  if not sentences[0].text.contains(" from 1.{"0".repeat(places)} in #0 ") {
    panic("the values have the wrong number of places")
  }
}

// The zigzag is between millions and trillions, and every value needs all of its places to differ
// from the next.
fn check_shortened() {
  unit = Unit { places: 0, shortens: true }
  sentences = tell_every_step("many shortened values", Options { unit, change_unit: unit }, at => {
    F64(at + 1) + if at % 2 == 0 { 1e6 } else { 1e12 }
  })

  expected = "by about 1 trillion, from 1.000001 million in #0 to 1.000000000002 trillion in #1."
  if not sentences[1].text.ends_with(expected) { panic("the values are wrongly shortened") }
}

fn main() {
  check("a stretch for each step", "499,997 other points, tied at 2,", at => F64(1 + at % 2))
  check("a wobble that never advances", "rose slightly, by 1%,", at => F64(100 + at % 2))
  check(
    "a noisy climb",
    "to 1,001,019 in #999999, though not at every step",
    at => F64(1000 + at + at % 2 * 20),
  )
  check(
    "a gap at every other point",
    "missing for #1, #3, #5 and 499,997 other points",
    at => if at % 2 == 0 { F64(at) } else { none },
  )
  check(
    "a sawtooth whose falls outweigh its rises, until a gap",
    "rose from -750,005 in #999995 to -750,001 in #999996",
    at => match size - at {
      1 => 0.0
      2 => none
      else => F64(at / 4 - size - at % 4)
    },
  )

  check_periods(
    "a noisy climb in weeks",
    "from an average of 130 in period 0 to an average of 1,000,099 in period 142857",
    length: 7,
    at => F64(100 + at + at % 7 * 9),
  )
  check_periods(
    "a stretch for each week",
    "doubled from an average of about 0.0143 in period 142854 to an average of about 0.0286 in",
    length: 7,
    at => if at % 7 == 6 { F64(1 + at / 7 % 2) / 10.0 } else { 0.0 },
  )
  check_periods(
    "a gap in every other week",
    "no average for period 1, period 3, period 5 and 71,426 other periods",
    length: 7,
    at => if at % 14 == 7 { none } else { F64(at % 7) },
  )
  check_periods("one period", "averaged about 500,000 in period 0", size, at => F64(at))

  // Weighing a stretch multiplies four periods' lengths, which is too much for an Int.
  check_periods(
    "four long periods",
    "tripled from an average of 1 in period 0 to an average of 3 in period 3",
    length: size / 4,
    at => F64(1 + at / (size / 4) % 2 * 2),
  )

  check_places("many close values", places: 3, trough_at: index => 1.0 + F64(index) / 1000.0)
  check_places("a pair for every number of places", places: 300, trough_at: index => {
    if index <= 300 { -(0.1.powi(index)) } else { -F64(index) }
  })

  check_shortened()
}
