// Rounds large numbers to millions, billions or trillions.

import ./exact { Exact }

table Scale | zeros: Size {
  million   | 6
  billion   | 9
  trillion  | 12
}

pub const most_zeros = Scale.trillion.zeros

fn Scale.size(self) -> Exact { Exact.power_of_ten(@zeros) }

// The largest that the number reaches, whatever its sign.
fn scale_of(number: Exact) -> Scale? {
  magnitude = number.abs()
  var reached: Scale? = none
  for scale in Scale.all {
    if magnitude.is_below(scale.size()) { break }
    reached = scale
  }

  reached
}

pub fn is_large(number: Exact) -> Bool { scale_of(number) is not none }

// Rounds a number to so many places of its scale. With one, 1,234,567 becomes 1,200,000. A number
// under a million is left as it is.
pub fn shortened(number: Exact, places: Size) -> Exact {
  scale = scale_of(number) else return number
  number.divided_by(scale.size(), places).times(scale.size())
}

// Writes a large decimal exactly, with no sign, as in "1.2 million".
pub fn unsigned_text(number: Exact) -> Text {
  scale = scale_of(number) else panic("the number is a million or more")
  figure = number.divided_by(scale.size(), places: number.places + scale.zeros)
  "{figure.unsigned_text().without_trailing_zeros()} {scale.name}"
}
