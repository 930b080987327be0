// Measures the change between two values, and decides which words it has earned.

import ./exact { Exact }

pub type Direction = rise | fall | flat
pub type Strength = slight | moderate | sharp

// How a change is sized: as a percentage of the value that it starts from, or in the series' units.
pub type Measure = percent | amount

pub data Thresholds { slight_below: F64 = 5.0, sharp_from: F64 = 20.0, measure: Measure = :percent }

pub table Multiple | numerator: Int | denominator: Int {
  doubled          | 2              | 1
  tripled          | 3              | 1
  quadrupled       | 4              | 1
  halved           | 1              | 2
}

pub type Precision = exactly | about | less_than | more_than

// A percentage as it's stated, such as about "33.3". It has no sign.
pub data Percent { precision: Precision, figure: Text }

pub type Change {
  pub readonly from: F64,
  pub readonly to: F64,
  pub readonly direction: Direction,
  // None if nothing changed, or if the thresholds are percentages and there's no percentage.
  pub readonly strength: Strength?,
  pub readonly percent: Percent?,
  pub readonly multiple: Multiple?,
}
  claim (@direction == :rise) == (@to > @from) and (@direction == :fall) == (@to < @from)
  // There's never a percentage or a multiple of a zero or negative base.
  claim (@percent is not none) == (@from > 0.0 and @from != @to)
  claim if @multiple is not none { @from > 0.0 }

pub fn Thresholds.is_valid(self) -> Bool {
  0.0 <= @slight_below <= @sharp_from and @sharp_from.is_finite()
}

pub fn Change.between(from: F64, to: F64, thresholds: Thresholds) -> Change {
  claim identical(result.from, from) and identical(result.to, to)
  claim result.multiple_is_exact()

  has_ratio = is_base(from) and from != to
  Change {
    from,
    to,
    direction: direction_of(from, to),
    strength: strength_of(from, to, thresholds),
    percent: if has_ratio { percent_of(Exact.of(from), Exact.of(to)) } else { none },
    multiple: if has_ratio { multiple_of(Exact.of(from), Exact.of(to)) } else { none },
  }
}

// How far the value moved, in the series' units.
pub fn amount_of(from: F64, to: F64) -> Exact { Exact.of(from).distance_to(Exact.of(to)) }

pub fn direction_of(from: F64, to: F64) -> Direction {
  if to > from { :rise } else if to < from { :fall } else { :flat }
}

pub fn strength_of(from: F64, to: F64, thresholds: Thresholds) -> Strength? {
  if from == to { return none }
  base = Exact.of(from)
  amount = base.distance_to(Exact.of(to))

  // What a threshold of 1 comes to, in the series' units.
  step = match thresholds.measure {
    :amount => Exact.whole(1)
    :percent if is_base(from) => base.times(Exact.of(0.01))
    :percent => return none
  }

  if amount.is_below(step.times(Exact.of(thresholds.slight_below))) { return :slight }
  if amount.is_below(step.times(Exact.of(thresholds.sharp_from))) { :moderate } else { :sharp }
}

// A ratio to zero doesn't exist, and a ratio to a negative number points the wrong way.
fn is_base(value: F64) -> Bool { value > 0.0 }

fn multiple_of(from: Exact, to: Exact) -> Multiple? {
  claim if result is some(word) { is_exactly(word, from, to) }

  for multiple in Multiple.all {
    if to.times_int(multiple.denominator).equals(from.times_int(multiple.numerator)) {
      return multiple
    }
  }

  none
}

fn percent_of(from: Exact, to: Exact) -> Percent {
  amount = from.distance_to(to)
  hundredfold = amount.times_int(100)
  rounded = hundredfold.divided_by(from, places: 1)

  // Rounding mustn't suggest that nothing changed, or that a change reached 100%.
  if rounded.is_zero() { return Percent { precision: :less_than, figure: "0.1" } }
  if rounded.equals(Exact.whole(100)) and amount.is_below(from) {
    return Percent { precision: :more_than, figure: "99.9" }
  }

  Percent {
    precision: if rounded.times(from).equals(hundredfold) { :exactly } else { :about },
    figure: rounded.unsigned_text().without_trailing_zeros(),
  }
}

pub spec fn Direction.leads(self, from: F64, to: F64) -> Bool {
  match self {
    :rise => from < to
    :fall => from > to
    :flat => from == to
  }
}

pub spec fn Change.multiple_is_exact(self) -> Bool {
  word = @multiple else return true
  @from.is_finite() and @to.is_finite() and is_exactly(word, Exact.of(@from), Exact.of(@to))
}

// What each word means, apart from the table that the code reads.
spec fn is_exactly(word: Multiple, from: Exact, to: Exact) -> Bool {
  match word {
    :doubled => to.is_times(2, 1, from)
    :tripled => to.is_times(3, 1, from)
    :quadrupled => to.is_times(4, 1, from)
    :halved => to.is_times(1, 2, from)
  }
}
