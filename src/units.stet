// Writes a number with its unit.

import ./exact { Exact }
import ./scales

const usual_short_places = 1

pub data Unit {
  prefix: Text = "",
  // With any space before it, as in " visits".
  suffix: Text = "",
  // Replaces the suffix after the number 1, as in " visit".
  singular_suffix: Text? = none,
  // The fewest decimal places to round to. With none, a number has all of its digits, unless
  // averages are in use. Then it's as many as the recorded value that has the most.
  places: u8? = none,
  // Writes a million or more as in "about 3.5 million". `places` is then only for smaller numbers.
  shortens: Bool = false,
}

// Two numbers whose figures a reader will compare. Beside a word such as "doubled", it isn't enough
// that they differ.
data Pair { smaller: Exact, larger: Exact, must_keep_ratio: Bool = false }

internal fn Unit.places_or(self, default_places: Size?) -> Size? {
  if @places is some(places) { Size(places) } else { default_places }
}

fn Unit.would_shorten(self, number: Exact) -> Bool { @shortens and scales.is_large(number) }

// Writes the size of a change, with enough places that it doesn't look like zero.
pub fn write_amount(amount: Exact, unit: Unit, default_places: Size? = none) -> Text {
  asked = unit.places_or(default_places) else return write(amount, none, unit)

  // This spares a tiny amount hundreds of tries that would all round it to zero.
  fewest: Size = max(asked, amount.leading_zeros())
  pair = Pair { smaller: Exact.whole(0), larger: amount }
  write(amount, fewest_clear_places([pair], fewest), unit)
}

// The fewest places, from `fewest` upward, that tell the values and averages from each other and
// from zero, and keep the ratio between the two ends of each multiple. Those ends are positive.
pub fn places_for(
  values: [F64],
  averages: [Exact],
  multiples: [(Exact, Exact)],
  fewest: Size,
) -> Size {
  var pairs = neighbors(values + [0.0], averages)
  for (from, to) in multiples {
    (smaller, larger) = if from.is_below(to) { (from, to) } else { (to, from) }
    pairs.push(Pair { smaller, larger, must_keep_ratio: true })
  }

  fewest_clear_places(pairs, fewest)
}

// Rounding keeps numbers in order, so they all look different if each does from the next.
fn neighbors(take values: List<F64>, averages: [Exact]) -> List<Pair> {
  // Floats are much quicker to sort, so exact numbers are only sorted to fit averages among them.
  values.sort_by(value => value)
  values.dedup()
  var numbers = values.map(value => Exact.of(value)) + averages
  if not averages.is_empty() { numbers.sort_with((a, b) => a.is_below(b)) }

  var pairs =
    List.filled_by(numbers.size - 1, at => Pair { smaller: numbers[at], larger: numbers[at + 1] })
  pairs.retain(pair => pair.smaller.is_below(pair.larger))
  pairs
}

// Another place can blur a pair that was clear, as it does 1.49 and 1.51, so the pairs are checked
// again until none needs more. Each goes as far as it needs at once, which keeps the passes few.
fn fewest_clear_places(pairs: [Pair], fewest: Size) -> Size {
  claim result >= fewest
  claim every pair in pairs { pair.is_clear_at(result) or pair.ample_places() <= result }
  claim every fewer in fewest..result {
    any pair in pairs { not pair.is_clear_at(fewer) }
  }

  var all = fewest  // With this many, every pair is clear.
  for at, pair in pairs {
    invariant every earlier in pairs[..at] { earlier.ample_places() <= all }

    all = max(all, pair.ample_places())
  }

  var places = fewest
  loop {
    decreases all - places

    tried = places
    for at, pair in pairs {
      invariant tried <= places <= all
      invariant if places == tried and tried < all {
        every passed in pairs[..at] { passed.is_clear_at(tried) }
      }

      while places < all and not pair.is_clear_at(places) { places += 1 }
    }

    if places == tried { return places }
  }
}

// With this many places, two decimals aren't rounded at all. A third always is, but two numbers
// differ by at least their last place over both divisors. The divisors' digits are counted twice,
// which also leaves enough figures for a ratio.
fn Pair.ample_places(self) -> Size {
  max(@smaller.places, @larger.places) + 2 * (@smaller.divisor_digits() + @larger.divisor_digits())
}

fn Pair.is_clear_at(self, places: Size) -> Bool {
  (low, high) = (@smaller.rounded(places), @larger.rounded(places))
  if not @must_keep_ratio { return not low.equals(high) }
  true_ratio = @larger.divided_by(@smaller, places: 1)
  not low.is_zero() and high.divided_by(low, places: 1).equals(true_ratio)
}

// Only a decimal can do without places.
pub fn write(number: Exact, places: Size?, unit: Unit) -> Text {
  if unit.would_shorten(number) { return write_shortened(number, usual_short_places, unit) }
  shown = number.rounded(places else number.places)
  figure = if places is none {
    shown.unsigned_text().without_trailing_zeros()
  } else {
    shown.unsigned_text()
  }

  suffix = if figure == "1" { unit.singular_suffix else unit.suffix } else { unit.suffix }
  "{before_figure(number, shown, unit)}{figure}{suffix}"
}

fn write_shortened(number: Exact, places: Size, unit: Unit) -> Text {
  shown = scales.shortened(number, places)
  space = if unit.suffix.chars.first() is some(first) and not first.is_space() { " " } else { "" }

  // The word goes by the rounded number, so 999.96 million is "about 1 billion".
  "{before_figure(number, shown, unit)}{scales.unsigned_text(shown)}{space}{unit.suffix}"
}

// As in "about -$". Only a number that had to be rounded says "about".
fn before_figure(number: Exact, shown: Exact, unit: Unit) -> Text {
  hedge = if shown.equals(number) { "" } else { "about " }
  sign = if shown.digits.negative { "-" } else { "" }
  "{hedge}{sign}{unit.prefix}"
}
