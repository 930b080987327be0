// Chooses how many decimal places each number in a description is rounded to.

import big { Integer }
import ./change { Change, multiple_told }
import ./exact { Exact }
import ./facts { Fact }
import ./periods { Period }
import ./quantity { Quantity }
import ./scales
import ./series { Point }
import ./units { Form, Places, Unit }

const usual_short_places = 1

// A description's values and averages all share their places, while each amount gets its own.
pub type Rounding { pub readonly value_places: Places, amount_default: Size? }

// The numbers that a description writes in its `unit`.
data Numbers {
  values: List<F64> = [],
  averages: List<Exact> = [],
  // The two ends of each change that's told by a word such as "doubled". They're positive.
  multiples: List<(Exact, Exact)> = [],
}

// Two true numbers, never rounded ones, whose figures a reader will compare. Beside a word such as
// "doubled", it isn't enough that the figures differ.
data Pair { lower: Exact, higher: Exact, must_keep_ratio: Bool = false }

// A search tries places for the figures of one form. The other form keeps the places in `beside`.
data Search { form: Form, beside: Places }

// The rounding for the paragraph that tells these facts.
pub fn Rounding.new(
  told: [Fact],
  points: [Point],
  periods: [Period],
  unit: Unit,
  change_unit: Unit?,
) -> Rounding {
  (value_default, amount_default) = default_places(points, periods, unit)
  value_places = if unit.places is none and value_default is none and not unit.shortens {
    Places {}
  } else {
    shared_places(numbers_in(told, change_unit), unit, value_default)
  }

  Rounding { value_places, amount_default }
}

// The fewest places, from the unit's starting places upward, at which the size of a change doesn't
// look like zero.
pub fn Rounding.amount_places(self, amount: Exact, change_unit: Unit) -> Places {
  usual = usual_places(change_unit)
  start = starting_places(change_unit, @amount_default, [amount]) else return usual

  // This spares a tiny amount hundreds of tries that would all round it to zero.
  fewest: Size = max(start, amount.leading_zeros())
  pair = Pair { lower: Exact.whole(0), higher: amount }

  // A shortened amount can't look like zero, so it keeps its usual place.
  search = Search { form: :in_full, beside: Places {} }
  Places { ..usual, in_full: fewest_clear_places([pair], search, fewest) }
}

// Before any search, a number in full has all of its digits.
fn usual_places(unit: Unit) -> Places {
  Places { shortened: if unit.shortens { usual_short_places } else { none } }
}

// The defaults for values and for amounts, which serve a unit that sets no places. An average's
// digits may never end, so there are defaults just where averages are in use. They come from the
// recorded values, though one that's shortened gives none to the values in full.
fn default_places(points: [Point], periods: [Period], unit: Unit) -> (Size?, Size?) {
  if periods.is_empty() { return (none, none) }
  var value_default: Size = 0, amount_default: Size = 0
  for point in points {
    value = point.value else continue
    places = Exact.of(value).places
    is_shortened = unit.shortens and scales.is_large_value(value)
    if not is_shortened { value_default = max(value_default, places) }
    amount_default = max(amount_default, places)
  }

  (value_default, amount_default)
}

// The unit's own places, or else the fewest from the default upward that leave no computed number
// coarse. Those are averages, or the amounts between them.
fn starting_places(unit: Unit, default: Size?, computed: [Exact]) -> Size? {
  if unit.places is some(places) { return Size(places) }
  var places = try default

  // Another place never makes a number coarse, so one pass will do.
  for number in computed {
    while is_coarse(number, places) {
      decreases short_of_ten(number, places)

      places += 1
    }
  }

  places
}

// Whether it would be inexact, and have fewer than two significant digits. "1.0" has two.
fn is_coarse(number: Exact, places: Size) -> Bool {
  claim if result {
    short_of_ten(number, places) > short_of_ten(number, places + 1)
  }

  shown = number.rounded(places)
  prove exact.is_nearest(shown.top(), number.top() * big.power(10, places), number.bottom())
  prove if -10 < shown.top() < 10 {
    -9 * number.bottom() <= shown.top() * number.bottom() <= 9 * number.bottom()
  }

  shown.digits.abs().compare(Integer.from_int(10)) < 0 and not shown.equals(number)
}

fn numbers_in(told: [Fact], change_unit: Unit?) -> Numbers {
  var values = List<F64>(), averages = List<Exact>(), multiples = List<(Exact, Exact)>()
  for fact in told {
    match fact {
      :overall(trend) | :stretch(trend) => {
        values.extend([trend.change.from, trend.change.to])
        if ends_of_multiple(trend.change, change_unit) is some(ends) { multiples.push(ends) }
      }
      :overall_of_averages(trend) | :stretch_of_averages(trend) => {
        averages.extend([trend.change.from.exact(), trend.change.to.exact()])
        if ends_of_multiple(trend.change, change_unit) is some(ends) { multiples.push(ends) }
      }
      :extremes(extremes) => values.extend([extremes.highest.value, extremes.lowest.value])
      :constant(level) => values.push(level.value)
      :equal_averages(all) => averages.push(all[0].exact())
      :missing(_) | :no_data(_) => {}
    }
  }

  Numbers { values, averages, multiples }
}

fn ends_of_multiple<V: Quantity>(change: Change<V>, change_unit: Unit?) -> (Exact, Exact)? {
  multiple_told(change, change_unit).map(_ => (change.from.exact(), change.to.exact()))
}

// The fewest places, from the unit's starting places upward, that tell the values and averages from
// each other and from zero, and keep the ratio between the two ends of each multiple.
fn shared_places(numbers: Numbers, unit: Unit, value_default: Size?) -> Places {
  var pairs = neighbors(numbers.values + [0.0], numbers.averages)
  for (from, to) in numbers.multiples {
    (lower, higher) = if from.is_below(to) { (from, to) } else { (to, from) }
    pairs.push(Pair { lower, higher, must_keep_ratio: true })
  }

  var places = usual_places(unit)
  var full_pairs = List<Pair>(), short_pairs = List<Pair>()
  for pair in take pairs {
    match pair.form_to_lengthen(places) {
      :in_full => full_pairs.push(pair)
      :shortened => short_pairs.push(pair)
    }
  }

  // The numbers in full are settled first, beside the usual shortened figures. So 999,999.6 keeps
  // its place beside "1 million", and shortened figures only grow where nothing else would do.
  if starting_places(unit, value_default, numbers.averages) is some(start) {
    search = Search { form: :in_full, beside: places }
    places.in_full = fewest_clear_places(full_pairs, search, start)
  }

  if places.shortened is some(start) {
    search = Search { form: :shortened, beside: places }
    places.shortened = fewest_clear_places(short_pairs, search, start)
  }

  places
}

// Decides which figures get more places if this pair isn't clear. Where the pair has one of each
// form, it's the one in full. That may be the higher number, as -999,999.6 is beside -1 million,
// since a number's size decides its form. But a multiple's end in full has six digits already, so
// there it's the shortened end. That's always the higher, since a multiple is never negative.
fn Pair.form_to_lengthen(self, places: Places) -> Form {
  if places.form_of(@higher) == :in_full { return :in_full }
  if @must_keep_ratio { :shortened } else { places.form_of(@lower) }
}

// Rounding keeps numbers in order, so they all look different if each does from the next.
fn neighbors(take values: List<F64>, averages: [Exact]) -> List<Pair> {
  // Floats are much quicker to sort, so exact numbers are only sorted to fit averages among them.
  values.sort_by(value => value)
  values.dedup()
  var numbers = values.map(value => Exact.of(value)) + averages
  if not averages.is_empty() { numbers.sort_with((a, b) => a.is_below(b)) }

  var pairs =
    List.filled_by(numbers.size - 1, at => Pair { lower: numbers[at], higher: numbers[at + 1] })
  pairs.retain(pair => pair.lower.is_below(pair.higher))
  pairs
}

// Another place can blur a pair that was clear, as it does 1.49 and 1.51, so the pairs are checked
// again until none needs more. Each goes as far as it needs at once, which keeps the passes few.
fn fewest_clear_places(pairs: [Pair], search: Search, fewest: Size) -> Size {
  claim result >= fewest

  // It doesn't give up on a pair before its own limit. This covers averages too, but it trusts
  // `ample_places`, and would still hold if that were too few.
  claim every pair in pairs {
    pair.is_clear_at(search, result) or pair.ample_places(search) <= result
  }

  // Nor does it give up while it's still rounding a recorded value. This goes by what's shown, and
  // trusts no limit, but it can't cover an average, whose digits may never end.
  claim every pair in pairs {
    pair.is_clear_at(search, result) or pair.rounds_no_decimal_at(search, result)
  }

  claim every fewer in fewest..result {
    any pair in pairs { not pair.is_clear_at(search, fewer) }
  }

  var all = fewest  // With this many, every pair is clear.
  for at, pair in pairs {
    invariant every earlier in pairs[..at] { earlier.ample_places(search) <= all }
    invariant every earlier in pairs[..at] { earlier.rounds_no_decimal_from(search, all) }

    all = max(all, pair.ample_places(search))
  }

  var places = fewest
  loop {
    decreases all - places

    tried = places
    for at, pair in pairs {
      invariant tried <= places <= all
      invariant if places == tried and tried < all {
        every passed in pairs[..at] { passed.is_clear_at(search, tried) }
      }

      while places < all and not pair.is_clear_at(search, places) { places += 1 }
    }

    if places == tried { return places }
  }
}

// With this many places, two decimals aren't rounded at all. A third always is, but two numbers
// differ by at least their last place over both divisors. The divisors' digits are counted twice,
// which also leaves enough figures for a ratio.
fn Pair.ample_places(self, search: Search) -> Size {
  claim @rounds_no_decimal_from(search, result)

  // Shortening moves whole digits to after the point.
  moved = if search.form == :shortened { scales.most_zeros } else { 0 }
  max(@lower.places, @higher.places)
    + moved
    + 2 * (@lower.divisor_digits() + @higher.divisor_digits())
}

fn Pair.is_clear_at(self, search: Search, places: Size) -> Bool {
  tried = search.trying(places)
  (low, high) = (tried.shown(@lower), tried.shown(@higher))
  if not @must_keep_ratio { return not low.equals(high) }
  true_ratio = @higher.divided_by(@lower, places: 1)
  not low.is_zero() and high.divided_by(low, places: 1).equals(true_ratio)
}

fn Search.trying(self, places: Size) -> Places {
  match @form {
    :in_full => Places { ..@beside, in_full: places }
    :shortened => Places { ..@beside, shortened: places }
  }
}

// How far the number's size is below ten of its last place, multiplied by its bottom.
spec fn short_of_ten(number: Exact, places: Int) -> Int {
  max(0, 10 * number.bottom() - max(number.top(), -number.top()) * big.power(10, places))
}

// Every recorded value is a decimal.
spec fn Pair.rounds_no_decimal_at(self, search: Search, places: Size) -> Bool {
  opaque

  search.keeps_if_decimal(@lower, places) and search.keeps_if_decimal(@higher, places)
}

spec fn Pair.rounds_no_decimal_from(self, search: Search, fewest: Size) -> Bool {
  every places: Size {
    if places >= fewest { @rounds_no_decimal_at(search, places) }
  }
}

// A number of the other form isn't this search's to round.
spec fn Search.keeps_if_decimal(self, number: Exact, places: Size) -> Bool {
  if number.divisor is none
      and @trying(places).form_of(number) returns form
      and form == @form
      and @trying(places).shown(number) returns shown {
    shown.is_same_as(number)
  }
}
