// Chooses how many decimal places each number in a description is rounded to.

import big { Integer }
import ./change { Change, multiple_told }
import ./exact { Exact }
import ./facts { Fact }
import ./periods { Period }
import ./quantity { Quantity }
import ./scales
import ./series { Point }
import ./units { Places, Unit }

const usual_short_places = 1
const all_digits = Places { in_full: none, shortened: usual_short_places }

// A description's values and averages all share their places, while each amount gets its own.
pub type Rounding { pub readonly value_places: Places, amount_default: Size? }

// The numbers that a description writes in its `unit`.
data Numbers {
  values: List<F64> = [],
  averages: List<Exact> = [],
  // The two ends of each change that's told by a word such as "doubled". They're positive.
  multiples: List<(Exact, Exact)> = [],
}

// Two numbers whose figures a reader will compare. Beside a word such as "doubled", it isn't enough
// that they differ.
data Pair {
  smaller: Exact,
  larger: Exact,
  must_keep_ratio: Bool = false,
  // Whether its places are those of shortened figures, which leave a number under a million alone.
  is_shortened: Bool = false,
}

// The rounding for the paragraph that tells these facts.
pub fn Rounding.new(
  told: [Fact],
  points: [Point],
  averaged: [Period],
  unit: Unit,
  change_unit: Unit?,
) -> Rounding {
  (value_default, amount_default) = default_places(points, averaged, unit)
  value_places = if unit.places is none and value_default is none and not unit.shortens {
    all_digits
  } else {
    shared_places(numbers_in(told, change_unit), unit, value_default)
  }

  Rounding { value_places, amount_default }
}

// The fewest places, from the unit's starting places upward, at which the size of a change doesn't
// look like zero.
pub fn Rounding.amount_places(self, amount: Exact, change_unit: Unit) -> Places {
  start = starting_places(change_unit, @amount_default, [amount]) else return all_digits

  // This spares a tiny amount hundreds of tries that would all round it to zero.
  fewest: Size = max(start, amount.leading_zeros())
  pair = Pair { smaller: Exact.whole(0), larger: amount }
  Places { in_full: fewest_clear_places([pair], fewest), shortened: usual_short_places }
}

// The defaults for values and for amounts, which serve a unit that sets no places. An average's
// digits may never end, so there are defaults just where averages are in use. They come from the
// recorded values, though one that's shortened gives none to the values in full.
fn default_places(points: [Point], averaged: [Period], unit: Unit) -> (Size?, Size?) {
  if averaged.is_empty() { return (none, none) }
  var value_default: Size = 0, amount_default: Size = 0
  for point in points {
    value = point.value else continue
    places = Exact.of(value).places
    is_shortened = unit.shortens and scales.is_large_value(value)
    if not is_shortened { value_default = max(value_default, places) }
    amount_default = max(amount_default, places)
  }

  (value_default, amount_default)
}

// The unit's own places, or else the fewest from the default upward that leave no computed number
// coarse. Those are averages, or the amounts between them.
fn starting_places(unit: Unit, default: Size?, computed: [Exact]) -> Size? {
  if unit.places is some(places) { return Size(places) }
  var places = try default

  // Another place never makes a number coarse, so one pass will do.
  for number in computed {
    while is_coarse(number, places) {
      decreases short_of_ten(number, places)

      places += 1
    }
  }

  places
}

// Whether it would be inexact, and have fewer than two significant digits. "1.0" has two.
fn is_coarse(number: Exact, places: Size) -> Bool {
  claim if result {
    short_of_ten(number, places) > short_of_ten(number, places + 1)
  }

  shown = number.rounded(places)
  prove exact.is_nearest(shown.top(), number.top() * big.power(10, places), number.bottom())
  prove if number.top() == 0 { shown.top() == 0 }
  prove big.power(10, places + 1) == 10 * big.power(10, places)
  prove if -10 < shown.top() < 10 {
    -9 * number.bottom() <= shown.top() * number.bottom() <= 9 * number.bottom()
  }

  shown.digits.abs().compare(Integer.from_int(10)) < 0 and not shown.equals(number)
}

fn numbers_in(told: [Fact], change_unit: Unit?) -> Numbers {
  var values = List<F64>(), averages = List<Exact>(), multiples = List<(Exact, Exact)>()
  for fact in told {
    match fact {
      :overall(trend) | :stretch(trend) => {
        values.extend([trend.change.from, trend.change.to])
        if ends_of_multiple(trend.change, change_unit) is some(ends) { multiples.push(ends) }
      }
      :overall_of_averages(trend) | :stretch_of_averages(trend) => {
        averages.extend([trend.change.from.exact(), trend.change.to.exact()])
        if ends_of_multiple(trend.change, change_unit) is some(ends) { multiples.push(ends) }
      }
      :extremes(extremes) => values.extend([extremes.highest.value, extremes.lowest.value])
      :constant(level) => values.push(level.value)
      :equal_averages(all) => averages.push(all[0].exact())
      :missing(_) | :no_data(_) => {}
    }
  }

  Numbers { values, averages, multiples }
}

fn ends_of_multiple<V: Quantity>(change: Change<V>, change_unit: Unit?) -> (Exact, Exact)? {
  multiple_told(change, change_unit).map(_ => (change.from.exact(), change.to.exact()))
}

// The fewest places, from the unit's starting places upward, that tell the values and averages from
// each other and from zero, and keep the ratio between the two ends of each multiple.
fn shared_places(numbers: Numbers, unit: Unit, value_default: Size?) -> Places {
  var pairs = neighbors(numbers.values + [0.0], numbers.averages)
  for (from, to) in numbers.multiples {
    (smaller, larger) = if from.is_below(to) { (from, to) } else { (to, from) }
    pairs.push(Pair { smaller, larger, must_keep_ratio: true })
  }

  start = starting_places(unit, value_default, numbers.averages)
  if unit.shortens { return places_with_shortening(pairs, start) }
  in_full = start.map(fewest => fewest_clear_places(pairs, fewest))
  Places { in_full, shortened: usual_short_places }
}

// The numbers in full are settled first, beside the usual shortened figures. So 999,999.6 keeps its
// place beside "1 million", and shortened figures only get longer where nothing else would do.
fn places_with_shortening(pairs: [Pair], asked: Size?) -> Places {
  full_pairs = pairs.filter(pair => not pair.rests_on_short_places()).map(pair => Pair {
    smaller: scales.shortened(pair.smaller, usual_short_places),
    larger: scales.shortened(pair.larger, usual_short_places),
    must_keep_ratio: pair.must_keep_ratio,
  })

  in_full = asked.map(fewest => fewest_clear_places(full_pairs, fewest))
  var short_pairs = pairs.filter(pair => pair.rests_on_short_places())
  for edit pair in short_pairs {
    pair.is_shortened = true
    if in_full is some(places) and not scales.is_large(pair.smaller) {
      pair.smaller = pair.smaller.rounded(places)
    }
  }

  Places { in_full, shortened: fewest_clear_places(short_pairs, usual_short_places) }
}

// If just one end of a multiple is shortened, the other has six figures already.
fn Pair.rests_on_short_places(self) -> Bool {
  scales.is_large(@larger) and (@must_keep_ratio or scales.is_large(@smaller))
}

// Rounding keeps numbers in order, so they all look different if each does from the next.
fn neighbors(take values: List<F64>, averages: [Exact]) -> List<Pair> {
  // Floats are much quicker to sort, so exact numbers are only sorted to fit averages among them.
  values.sort_by(value => value)
  values.dedup()
  var numbers = values.map(value => Exact.of(value)) + averages
  if not averages.is_empty() { numbers.sort_with((a, b) => a.is_below(b)) }

  var pairs =
    List.filled_by(numbers.size - 1, at => Pair { smaller: numbers[at], larger: numbers[at + 1] })
  pairs.retain(pair => pair.smaller.is_below(pair.larger))
  pairs
}

// Another place can blur a pair that was clear, as it does 1.49 and 1.51, so the pairs are checked
// again until none needs more. Each goes as far as it needs at once, which keeps the passes few.
fn fewest_clear_places(pairs: [Pair], fewest: Size) -> Size {
  claim result >= fewest
  claim every pair in pairs { pair.is_clear_at(result) or pair.ample_places() <= result }
  claim every pair in pairs {
    pair.is_clear_at(result) or pair.rounds_no_decimal_at(result)
  }

  claim every fewer in fewest..result {
    any pair in pairs { not pair.is_clear_at(fewer) }
  }

  var all = fewest  // With this many, every pair is clear.
  for at, pair in pairs {
    invariant every earlier in pairs[..at] { earlier.ample_places() <= all }
    invariant every earlier in pairs[..at] { earlier.rounds_no_decimal_from(all) }

    all = max(all, pair.ample_places())
  }

  var places = fewest
  loop {
    decreases all - places

    tried = places
    for at, pair in pairs {
      invariant tried <= places <= all
      invariant if places == tried and tried < all {
        every passed in pairs[..at] { passed.is_clear_at(tried) }
      }

      while places < all and not pair.is_clear_at(places) { places += 1 }
    }

    if places == tried { return places }
  }
}

// With this many places, two decimals aren't rounded at all. A third always is, but two numbers
// differ by at least their last place over both divisors. The divisors' digits are counted twice,
// which also leaves enough figures for a ratio.
fn Pair.ample_places(self) -> Size {
  claim @rounds_no_decimal_from(result)

  // Shortening moves whole digits to after the point.
  moved = if @is_shortened { scales.most_zeros } else { 0 }
  max(@smaller.places, @larger.places)
    + moved
    + 2 * (@smaller.divisor_digits() + @larger.divisor_digits())
}

fn Pair.is_clear_at(self, places: Size) -> Bool {
  (low, high) = (@shown(@smaller, places), @shown(@larger, places))
  if not @must_keep_ratio { return not low.equals(high) }
  true_ratio = @larger.divided_by(@smaller, places: 1)
  not low.is_zero() and high.divided_by(low, places: 1).equals(true_ratio)
}

fn Pair.shown(self, number: Exact, places: Size) -> Exact {
  if @is_shortened { scales.shortened(number, places) } else { number.rounded(places) }
}

// How far the number's size is below ten of its last place, multiplied by its bottom.
spec fn short_of_ten(number: Exact, places: Int) -> Int {
  max(0, 10 * number.bottom() - max(number.top(), -number.top()) * big.power(10, places))
}

// Every recorded value is a decimal. This goes by what's shown, and not by the search's own limit.
spec fn Pair.rounds_no_decimal_at(self, places: Size) -> Bool {
  opaque

  @keeps_if_decimal(@smaller, places) and @keeps_if_decimal(@larger, places)
}

spec fn Pair.rounds_no_decimal_from(self, fewest: Size) -> Bool {
  every places: Size {
    if places >= fewest { @rounds_no_decimal_at(places) }
  }
}

spec fn Pair.keeps_if_decimal(self, number: Exact, places: Size) -> Bool {
  if number.divisor is none and @shown(number, places) returns shown { shown.is_same_as(number) }
}
