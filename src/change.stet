// Measures the change between two values, and decides which words it has earned.

import ./exact { Exact }
import ./quantity { Quantity }
import ./units { Unit }

pub type Direction = rise | fall | flat
pub type Strength = slight | moderate | sharp

// How a change is sized: as a percentage of the value that it starts from, or in the series' units.
pub type Measure = percent | amount

pub data Thresholds { slight_below: F64 = 5.0, sharp_from: F64 = 20.0, measure: Measure = :percent }

pub table Multiple | numerator: Int | denominator: Int {
  doubled          | 2              | 1
  tripled          | 3              | 1
  quadrupled       | 4              | 1
  halved           | 1              | 2
}

pub type Precision = exactly | about | less_than | more_than

// A percentage as it's stated, such as about "33.3". It has no sign.
pub data Percent { precision: Precision, figure: Text }

pub type Change<V: Quantity = F64> {
  pub readonly from: V,
  pub readonly to: V,
  pub readonly direction: Direction,
  // None if nothing changed, or if the thresholds are percentages and there's no percentage.
  pub readonly strength: Strength?,
  pub readonly percent: Percent?,
  pub readonly multiple: Multiple?,
}
  claim @from.is_finite() and @to.is_finite()
  // There's never a percentage or a multiple of a zero or negative base.
  claim (@percent is not none) == (@from.exceeds_zero() and @direction != :flat)
  claim if @multiple is not none { @from.exceeds_zero() }

pub fn Thresholds.is_valid(self) -> Bool {
  0.0 <= @slight_below <= @sharp_from and @sharp_from.is_finite()
}

// This relies on the checks in `describe`. If it were `pub`, the type's alias would export it.
internal fn Change.between(from: V, to: V, thresholds: Thresholds) -> Change<V> {
  proved require from.is_finite(), to.is_finite()

  claim identical(result.from, from) and identical(result.to, to)
  claim result.direction.leads(from, to)
  claim result.multiple_is_exact()
  claim is_earned(result.strength, from, to, thresholds)

  direction = direction_of(from, to)
  (percent, multiple): (Percent?, Multiple?) = if is_base(from) and direction != :flat {
    (first, last) = (from.exact(), to.exact())
    (percent_of(first, last), multiple_of(first, last))
  } else {
    (none, none)
  }

  Change { from, to, direction, strength: strength_of(from, to, thresholds), percent, multiple }
}

// How far the value moved, in the series' units.
pub fn amount_of<V: Quantity>(from: V, to: V) -> Exact { from.exact().distance_to(to.exact()) }

// A change that's told as an amount of a unit is never told as a multiple.
pub fn multiple_told<V: Quantity>(change: Change<V>, change_unit: Unit?) -> Multiple? {
  if change_unit is none { change.multiple } else { none }
}

pub fn direction_of<V: Quantity>(from: V, to: V) -> Direction {
  claim result.leads(from, to)

  if from.is_below(to) { :rise } else if to.is_below(from) { :fall } else { :flat }
}

pub fn strength_of<V: Quantity>(from: V, to: V, thresholds: Thresholds) -> Strength? {
  claim is_earned(result, from, to, thresholds)

  measure = thresholds.measure
  if direction_of(from, to) == :flat or (measure == :percent and not is_base(from)) { return none }
  (first, last) = (from.exact(), to.exact())
  amount = first.distance_to(last)

  // What a threshold of 1 comes to, in the series' units.
  step = match measure {
    :amount => Exact.whole(1)
    :percent => first.hundredth()
  }

  slight_below = Exact.of(thresholds.slight_below)
  proof scaling_a_limit_is_exact(slight_below, measure, first, last, amount, step)
  if amount.is_below(step.times(slight_below)) { return :slight }

  sharp_from = Exact.of(thresholds.sharp_from)
  proof scaling_a_limit_is_exact(sharp_from, measure, first, last, amount, step)
  if amount.is_below(step.times(sharp_from)) { :moderate } else { :sharp }
}

// A ratio to zero doesn't exist, and a ratio to a negative number points the wrong way.
fn is_base<V: Quantity>(value: V) -> Bool { value.is_positive() }

fn multiple_of(from: Exact, to: Exact) -> Multiple? {
  claim is_the_multiple(result, from, to)

  for multiple in Multiple.all {
    if to.times_int(multiple.denominator).equals(from.times_int(multiple.numerator)) {
      return multiple
    }
  }

  none
}

fn percent_of(from: Exact, to: Exact) -> Percent {
  amount = from.distance_to(to)
  hundredfold = amount.times_int(100)
  rounded = hundredfold.divided_by(from, places: 1)

  // Rounding mustn't suggest that nothing changed, or that a change reached 100%.
  if rounded.is_zero() { return Percent { precision: :less_than, figure: "0.1" } }
  if rounded.equals(Exact.whole(100)) and amount.is_below(from) {
    return Percent { precision: :more_than, figure: "99.9" }
  }

  Percent {
    precision: if rounded.times(from).equals(hundredfold) { :exactly } else { :about },
    figure: rounded.unsigned_text().without_trailing_zeros(),
  }
}

pub spec fn Direction.leads<V: Quantity>(self, from: V, to: V) -> Bool {
  match self {
    :rise => from.is_less_than(to)
    :fall => to.is_less_than(from)
    :flat => not from.is_less_than(to) and not to.is_less_than(from)
  }
}

// Whether the thresholds give this strength to the change.
pub spec fn is_earned<V: Quantity>(
  strength: Strength?,
  from: V,
  to: V,
  thresholds: Thresholds,
) -> Bool {
  opaque

  measure = thresholds.measure
  if Direction.flat.leads(from, to) or (measure == :percent and not from.exceeds_zero()) {
    return strength is none
  }

  if from.is_finite()
      and from.exact() returns first
      and to.is_finite()
      and to.exact() returns last
      and thresholds.slight_below.is_finite()
      and Exact.of(thresholds.slight_below) returns low
      and thresholds.sharp_from.is_finite()
      and Exact.of(thresholds.sharp_from) returns high {
    strength
      == if is_under(low, measure, first, last) {
        :slight
      } else if is_under(high, measure, first, last) {
        :moderate
      } else {
        :sharp
      }
  }
}

// Whether |to - from| < limit, or for a percentage, |to - from| / from * 100 < limit.
spec fn is_under(limit: Exact, measure: Measure, from: Exact, to: Exact) -> Bool {
  distance = from.scaled_distance_to(to) * limit.bottom()
  match measure {
    :amount => distance < limit.top() * from.bottom() * to.bottom()
    :percent => distance * 100 < limit.top() * from.top() * to.bottom()
  }
}

// It has a multiple just if it's exactly that many times a positive base.
pub spec fn Change.multiple_is_exact(self) -> Bool {
  opaque

  if @direction == :flat or not @from.exceeds_zero() { return @multiple is none }
  if @from.is_finite()
      and @from.exact() returns from
      and @to.is_finite()
      and @to.exact() returns to {
    is_the_multiple(@multiple, from, to)
  }
}

spec fn is_the_multiple(multiple: Multiple?, from: Exact, to: Exact) -> Bool {
  match multiple {
    some(word) => is_exactly(word, from, to)
    none => every word: Multiple { not is_exactly(word, from, to) }
  }
}

// What each word means, apart from the table that the code reads.
spec fn is_exactly(word: Multiple, from: Exact, to: Exact) -> Bool {
  match word {
    :doubled => to.is_times(2, 1, from)
    :tripled => to.is_times(3, 1, from)
    :quadrupled => to.is_times(4, 1, from)
    :halved => to.is_times(1, 2, from)
  }
}

proof fn scaling_a_limit_is_exact(
  limit: Exact,
  measure: Measure,
  from: Exact,
  to: Exact,
  amount: Exact,
  step: Exact,
) {
  require amount.top() * from.bottom() * to.bottom()
    == from.scaled_distance_to(to) * amount.bottom()
  require match measure {
    :amount => step.top() == 1 and step.bottom() == 1
    :percent => step.top() == from.top() and step.bottom() == from.bottom() * 100
  }

  spec top = step.top() * limit.top()
  spec bottom = step.bottom() * limit.bottom()

  claim is_under(limit, measure, from, to) == (amount.top() * bottom < top * amount.bottom())

  exact.equal_fractions_compare_alike(
    amount.top(),
    amount.bottom(),
    from.scaled_distance_to(to),
    from.bottom() * to.bottom(),
    top,
    bottom,
  )
}
