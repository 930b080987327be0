// Writes a number with its unit.

import big { Integer }
import ./exact { Exact }
import ./scales

const usual_short_places = 1

pub data Unit {
  prefix: Text = "",
  // With any space before it, as in " visits".
  suffix: Text = "",
  // Replaces the suffix after the number 1, as in " visit".
  singular_suffix: Text? = none,
  // The fewest decimal places to round to. With none, a number has all of its digits, unless
  // averages are in use. Then it's as many as the recorded value that has the most, or enough that
  // a rounded average has two significant digits.
  places: u8? = none,
  // Writes a million or more as in "about 3.5 million". `places` is then only for smaller numbers,
  // and the values take their default from just those.
  shortens: Bool = false,
}

// What numbers are rounded to. With no places, one that's written in full has all of its digits.
pub data Places { in_full: Size? = none, shortened: Size = usual_short_places }

// Two numbers whose figures a reader will compare. Beside a word such as "doubled", it isn't enough
// that they differ.
data Pair {
  smaller: Exact,
  larger: Exact,
  must_keep_ratio: Bool = false,
  // Whether its places are those of shortened figures, which leave a number under a million alone.
  is_shortened: Bool = false,
}

// The unit's own places, or else the fewest from the default upward that leave no average coarse.
// There's only a default where averages are in use.
fn Unit.fewest_places(self, default_places: Size?, averages: [Exact]) -> Size? {
  if @places is some(places) { return Size(places) }
  var places = try default_places

  // Another place never makes a number coarse, so one pass will do.
  for number in averages {
    while is_coarse(number, places) {
      decreases short_of_ten(number, places)

      places += 1
    }
  }

  places
}

// Whether it would be inexact, and have fewer than two significant digits. "1.0" has two.
fn is_coarse(number: Exact, places: Size) -> Bool {
  claim if result {
    short_of_ten(number, places) > short_of_ten(number, places + 1)
  }

  shown = number.rounded(places)
  prove exact.is_nearest(shown.top(), number.top() * big.power(10, places), number.bottom())
  prove if number.top() == 0 { shown.top() == 0 }
  prove big.power(10, places + 1) == 10 * big.power(10, places)
  prove if -10 < shown.top() < 10 {
    -9 * number.bottom() <= shown.top() * number.bottom() <= 9 * number.bottom()
  }

  shown.digits.abs().compare(Integer.from_int(10)) < 0 and not shown.equals(number)
}

// Writes the size of a change, with enough places that it doesn't look like zero. One that's
// between averages is rounded as they are.
pub fn write_amount(amount: Exact, unit: Unit, default_places: Size? = none) -> Text {
  asked = unit.fewest_places(default_places, [amount]) else return write(amount, Places {}, unit)

  // This spares a tiny amount hundreds of tries that would all round it to zero.
  fewest: Size = max(asked, amount.leading_zeros())
  pair = Pair { smaller: Exact.whole(0), larger: amount }
  write(amount, Places { in_full: fewest_clear_places([pair], fewest) }, unit)
}

// The fewest places, from the unit's own upward, that tell the values and averages from each other
// and from zero, and keep the ratio between the two ends of each multiple. Those ends are positive.
pub fn places_for(
  values: [F64],
  averages: [Exact],
  multiples: [(Exact, Exact)],
  unit: Unit,
  default_places: Size? = none,
) -> Places {
  var pairs = neighbors(values + [0.0], averages)
  for (from, to) in multiples {
    (smaller, larger) = if from.is_below(to) { (from, to) } else { (to, from) }
    pairs.push(Pair { smaller, larger, must_keep_ratio: true })
  }

  asked = unit.fewest_places(default_places, averages)
  if unit.shortens { return places_with_shortening(pairs, asked) }
  Places { in_full: asked.map(fewest => fewest_clear_places(pairs, fewest)) }
}

// The numbers in full are settled first, beside the usual shortened figures. So 999,999.6 keeps its
// place beside "1 million", and shortened figures only get longer where nothing else would do.
fn places_with_shortening(pairs: [Pair], asked: Size?) -> Places {
  full_pairs = pairs.filter(pair => not pair.rests_on_short_places()).map(pair => Pair {
    smaller: scales.shortened(pair.smaller, usual_short_places),
    larger: scales.shortened(pair.larger, usual_short_places),
    must_keep_ratio: pair.must_keep_ratio,
  })

  in_full = asked.map(fewest => fewest_clear_places(full_pairs, fewest))
  var short_pairs = pairs.filter(pair => pair.rests_on_short_places())
  for edit pair in short_pairs {
    pair.is_shortened = true
    if in_full is some(places) and not scales.is_large(pair.smaller) {
      pair.smaller = pair.smaller.rounded(places)
    }
  }

  Places { in_full, shortened: fewest_clear_places(short_pairs, usual_short_places) }
}

// If just one end of a multiple is shortened, the other has six figures already.
fn Pair.rests_on_short_places(self) -> Bool {
  scales.is_large(@larger) and (@must_keep_ratio or scales.is_large(@smaller))
}

// Rounding keeps numbers in order, so they all look different if each does from the next.
fn neighbors(take values: List<F64>, averages: [Exact]) -> List<Pair> {
  // Floats are much quicker to sort, so exact numbers are only sorted to fit averages among them.
  values.sort_by(value => value)
  values.dedup()
  var numbers = values.map(value => Exact.of(value)) + averages
  if not averages.is_empty() { numbers.sort_with((a, b) => a.is_below(b)) }

  var pairs =
    List.filled_by(numbers.size - 1, at => Pair { smaller: numbers[at], larger: numbers[at + 1] })
  pairs.retain(pair => pair.smaller.is_below(pair.larger))
  pairs
}

// Another place can blur a pair that was clear, as it does 1.49 and 1.51, so the pairs are checked
// again until none needs more. Each goes as far as it needs at once, which keeps the passes few.
fn fewest_clear_places(pairs: [Pair], fewest: Size) -> Size {
  claim result >= fewest
  claim every pair in pairs { pair.is_clear_at(result) or pair.ample_places() <= result }
  claim every pair in pairs {
    pair.is_clear_at(result) or pair.rounds_no_decimal_at(result)
  }

  claim every fewer in fewest..result {
    any pair in pairs { not pair.is_clear_at(fewer) }
  }

  var all = fewest  // With this many, every pair is clear.
  for at, pair in pairs {
    invariant every earlier in pairs[..at] { earlier.ample_places() <= all }
    invariant every earlier in pairs[..at] { earlier.rounds_no_decimal_from(all) }

    all = max(all, pair.ample_places())
  }

  var places = fewest
  loop {
    decreases all - places

    tried = places
    for at, pair in pairs {
      invariant tried <= places <= all
      invariant if places == tried and tried < all {
        every passed in pairs[..at] { passed.is_clear_at(tried) }
      }

      while places < all and not pair.is_clear_at(places) { places += 1 }
    }

    if places == tried { return places }
  }
}

// With this many places, two decimals aren't rounded at all. A third always is, but two numbers
// differ by at least their last place over both divisors. The divisors' digits are counted twice,
// which also leaves enough figures for a ratio.
fn Pair.ample_places(self) -> Size {
  claim @rounds_no_decimal_from(result)

  // Shortening moves whole digits to after the point.
  moved = if @is_shortened { scales.most_zeros } else { 0 }
  max(@smaller.places, @larger.places)
    + moved
    + 2 * (@smaller.divisor_digits() + @larger.divisor_digits())
}

fn Pair.is_clear_at(self, places: Size) -> Bool {
  (low, high) = (@shown(@smaller, places), @shown(@larger, places))
  if not @must_keep_ratio { return not low.equals(high) }
  true_ratio = @larger.divided_by(@smaller, places: 1)
  not low.is_zero() and high.divided_by(low, places: 1).equals(true_ratio)
}

fn Pair.shown(self, number: Exact, places: Size) -> Exact {
  if @is_shortened { scales.shortened(number, places) } else { number.rounded(places) }
}

// Only a decimal can do without places.
pub fn write(number: Exact, places: Places, unit: Unit) -> Text {
  if unit.shortens and scales.is_large(number) {
    return write_shortened(number, places.shortened, unit)
  }

  shown = number.rounded(places.in_full else number.places)
  figure = if places.in_full is none {
    shown.unsigned_text().without_trailing_zeros()
  } else {
    shown.unsigned_text()
  }

  suffix = if figure == "1" { unit.singular_suffix else unit.suffix } else { unit.suffix }
  "{before_figure(number, shown, unit)}{figure}{suffix}"
}

fn write_shortened(number: Exact, places: Size, unit: Unit) -> Text {
  shown = scales.shortened(number, places)
  needs_space = unit.suffix.chars.first() is some(first) and not first.is_space() and first != '/'
  space = if needs_space { " " } else { "" }

  // The word goes by the rounded number, so 999.96 million is "about 1 billion".
  "{before_figure(number, shown, unit)}{scales.unsigned_text(shown)}{space}{unit.suffix}"
}

// As in "about -$". Only a number that had to be rounded says "about".
fn before_figure(number: Exact, shown: Exact, unit: Unit) -> Text {
  hedge = if shown.equals(number) { "" } else { "about " }
  sign = if shown.digits.negative { "-" } else { "" }
  "{hedge}{sign}{unit.prefix}"
}

// How far the number's size is below ten of its last place, multiplied by its bottom.
spec fn short_of_ten(number: Exact, places: Int) -> Int {
  max(0, 10 * number.bottom() - max(number.top(), -number.top()) * big.power(10, places))
}

// Every recorded value is a decimal. This goes by what's shown, and not by the search's own limit.
spec fn Pair.rounds_no_decimal_at(self, places: Size) -> Bool {
  opaque

  @keeps_if_decimal(@smaller, places) and @keeps_if_decimal(@larger, places)
}

spec fn Pair.rounds_no_decimal_from(self, fewest: Size) -> Bool {
  every places: Size {
    if places >= fewest { @rounds_no_decimal_at(places) }
  }
}

spec fn Pair.keeps_if_decimal(self, number: Exact, places: Size) -> Bool {
  if number.divisor is none and @shown(number, places) returns shown { shown.is_same_as(number) }
}
