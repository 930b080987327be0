// Rounds large numbers to millions, billions or trillions.

import big
import ./exact { Exact }

table Scale | zeros: Size {
  million   | 6
  billion   | 9
  trillion  | 12
}

pub const most_zeros = Scale.trillion.zeros
const a_million = Scale.million.size()

fn Scale.size(self) -> Exact { Exact.power_of_ten(@zeros) }

// The largest that the number reaches, whatever its sign.
fn scale_of(number: Exact) -> Scale? {
  claim (result is none) != reaches(number, 1_000_000)
  claim if result is some(scale) { big.power(10, scale.zeros) == size_for(number) }

  magnitude = number.abs()
  var reached: Scale? = none
  for scale in Scale.all {
    if magnitude.is_below(scale.size()) { break }
    reached = scale
  }

  reached
}

// Whether it's a million or more, whatever its sign.
pub fn is_large(number: Exact) -> Bool {
  claim result == reaches(number, 1_000_000)

  not number.abs().is_below(a_million)
}

// The same of a recorded value. Floats are much quicker to compare.
pub fn is_large_value(value: F64) -> Bool { value.abs() >= 10.0.powi(Scale.million.zeros) }

// Rounds a number to so many places of its scale. With one, 1,234,567 becomes 1,200,000. A number
// under a million is left as it is.
pub fn shortened(number: Exact, places: Size) -> Exact {
  spec has_room = number.divisor is none and number.places + most_zeros <= places

  claim if not reaches(number, 1_000_000) { result == number }
  claim if reaches(number, 1_000_000) { is_rounded(result, number, places) }
  claim if has_room { result.is_same_as(number) }

  scale = scale_of(number) else return number
  figure = number.divided_by(scale.size(), places)
  prove if has_room {
    figure.top() * big.power(10, scale.zeros) * number.bottom() == number.top() * figure.bottom()
  } by {
    big.exponents_add(10, scale.zeros, number.places)
    exact.enough_places_lose_nothing(
      figure.top(),
      number.top(),
      scale.zeros + number.places,
      places,
    )
  }

  figure.times(scale.size())
}

// Writes a large decimal exactly, with no sign, as in "1.2 million".
pub fn unsigned_text(number: Exact) -> Text {
  scale = scale_of(number) else panic("the number is a million or more")
  figure = number.divided_by(scale.size(), places: number.places + scale.zeros)
  "{figure.unsigned_text().without_trailing_zeros()} {scale.name}"
}

// It's the nearest whole number of tenths of the number's scale, or hundredths for two places, and
// so on.
spec fn is_rounded(shown: Exact, number: Exact, places: Size) -> Bool {
  (size, parts) = (size_for(number), big.power(10, places))
  shown.bottom() == parts
    and shown.top() % size == 0
    and exact.is_nearest(shown.top() / size, number.top() * parts, size * number.bottom())
}

// What each scale means, apart from the table that the code reads.
spec fn size_for(number: Exact) -> Int {
  if reaches(number, 1_000_000_000_000) { return 1_000_000_000_000 }
  if reaches(number, 1_000_000_000) { 1_000_000_000 } else { 1_000_000 }
}

spec fn reaches(number: Exact, size: Int) -> Bool {
  max(number.top(), -number.top()) >= size * number.bottom()
}
