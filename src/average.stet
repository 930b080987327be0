// The exact mean of a period's points.

import ./exact { Exact }
import ./quantity { Quantity }
import ./series { Point, value_at }

pub type Average {
  pub readonly period: Text,
  // The position of the period's first point, and how many points it has.
  pub readonly start: Size,
  pub readonly count: Size,
  sum: Exact,
}
  claim @count > 0

Average is Equal

// The exact total of the period's points, as a plain decimal such as "16" or "-1234.5". It's text
// because a float may not be able to hold it.
pub fn Average.total(self) -> Text {
  sign = if @sum.digits.negative { "-" } else { "" }
  "{sign}{@sum.unsigned_text().without_trailing_zeros().replace(",", "")}"
}

// Averages the points from `start` up to `end`. Returns none if any of them is missing.
internal fn Average.of(points: [Point], start: Size, end: Size, period: Str) -> Average? {
  require start < end <= points.size

  if points[start..end].any(point => point.value is none) { return none }
  Average { period, start, count: end - start, sum: Exact.sum(decimals_of(points[start..end])) }
}

// The position after the period's last point.
internal fn Average.end(self) -> Int { @start + @count }

fn decimals_of(points: [Point]) -> List<Exact> {
  List.filled_by(points.size, at => Exact.of(value_at(points, at)))
}

pub Average is Quantity {
  fn exact(self) -> Exact { @sum.over(@count) }
  fn is_below(self, other: Average) -> Bool { @exact().is_below(other.exact()) }
  fn is_positive(self) -> Bool { @sum.digits.sign() > 0 }

  spec fn is_less_than(self, other: Average) -> Bool {
    @sum.top() * (other.sum.bottom() * other.count) < other.sum.top() * (@sum.bottom() * @count)
  }

  spec fn exceeds_zero(self) -> Bool { @sum.top() > 0 }
  spec fn is_finite(self) -> Bool { true }
}
