// The exact mean of a period's points.

import ./exact { Exact }
import ./quantity { Quantity }
import ./series { Point, value_at }

pub type Average {
  pub readonly period: Text,
  // The position of the period's first point, and how many points it has.
  pub readonly start: Size,
  pub readonly count: Size,
  sum: Exact,
}
  claim @count > 0

Average is Equal

// The exact total of the period's points, as a plain decimal such as "16" or "-1234.5". It's text
// because a float may not be able to hold it.
pub fn Average.total(self) -> Text {
  sign = if @sum.digits.negative { "-" } else { "" }
  "{sign}{@sum.unsigned_text().without_trailing_zeros().replace(",", "")}"
}

// Averages the points from `start` up to `end`. Returns none if any of them is missing.
internal fn Average.of(points: [Point], start: Size, end: Size, period: Str) -> Average? {
  require start < end <= points.size

  claim (result is none) == points[start..end].any(point => point.value is none)
  claim if result is some(mean) {
    mean.period == period and mean.start == start and mean.end() == end and mean.is_true_of(points)
  }

  if points[start..end].any(point => point.value is none) { return none }
  Average { period, start, count: end - start, sum: Exact.sum(decimals_of(points[start..end])) }
}

// The position after the period's last point.
internal fn Average.end(self) -> Int { @start + @count }

// The position of every point behind the averages.
pub fn positions_in(averages: [Average]) -> List<Size> {
  claim if are_in_order(averages) { series.is_ascending(result) }
  claim every position in result { have_position(averages, position) }
  claim every mean in averages {
    every position in mean.start..mean.start + mean.count { result.has(position) }
  }

  var positions = List<Size>()
  for at, mean in averages {
    invariant every position in positions { have_position(averages[..at], position) }

    positions.append(series.positions_between(mean.start, mean.end()))
  }

  positions
}

fn decimals_of(points: [Point]) -> List<Exact> {
  claim result.size == points.size
  claim every at, point in points {
    if point.value is some(value) and value.is_finite() and Exact.of(value) returns number {
      result[at] == number
    }
  }

  List.filled_by(points.size, at => Exact.of(value_at(points, at)))
}

pub Average is Quantity {
  fn exact(self) -> Exact {
    claim result.top() == @sum.top() and result.bottom() == @bottom()

    @sum.over(@count)
  }

  fn is_below(self, other: Average) -> Bool { @exact().is_below(other.exact()) }
  fn is_positive(self) -> Bool { @sum.digits.sign() > 0 }

  spec fn is_less_than(self, other: Average) -> Bool { is_less(self, other) }
  spec fn exceeds_zero(self) -> Bool { @sum.top() > 0 }
  spec fn is_finite(self) -> Bool { true }
}

// All of its points are recorded, and its total is the sum of their decimals.
pub spec fn Average.is_true_of(self, points: [Point]) -> Bool {
  @start + @count <= points.size
    and (every position in @start..@start + @count { points[position].value is not none })
    and @adds_up(points[@start..@start + @count])
}

spec fn Average.adds_up(self, points: [Point]) -> Bool {
  opaque

  if decimals_of(points) returns decimals { @sum.is_sum_of(decimals) }
}

pub spec fn are_in_order(averages: [Average]) -> Bool {
  every later, mean in averages {
    every earlier in 0..later {
      averages[earlier].start + averages[earlier].count <= mean.start
    }
  }
}

pub spec fn have_position(averages: [Average], position: Int) -> Bool {
  any mean in averages { mean.start <= position < mean.start + mean.count }
}

spec fn is_less(low: Average, high: Average) -> Bool {
  opaque

  low.sum.top() * high.bottom() < high.sum.top() * low.bottom()
}

spec fn Average.bottom(self) -> Int {
  claim result > 0

  @sum.bottom() * @count
}

// These two say that averages lie along one line, which is all that a stretch's proofs need.
proof fn only_one_is_less(first: Average, second: Average) {
  about is_less(first, second)

  claim not (is_less(first, second) and is_less(second, first))
}

proof fn any_other_is_above_or_below(low: Average, high: Average, other: Average) {
  about is_less(low, high), is_less(other, high)

  claim if is_less(low, high) { is_less(low, other) or is_less(other, high) }

  // Each average is a fraction with a positive bottom.
  if is_less(low, high) {
    exact.fractions_lie_on_a_line(
      low.sum.top(),
      low.bottom(),
      high.sum.top(),
      high.bottom(),
      other.sum.top(),
      other.bottom(),
    )
  }
}
