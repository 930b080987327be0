// What a change can be measured between: two recorded values, or two averages.

import ./exact { Exact }

pub trait Quantity: Copy + Owned {
  exact(self) -> Exact

  is_below(self, other: Self) -> Bool
    claim result == @is_less_than(other)

  is_positive(self) -> Bool
    claim result == @exceeds_zero()

  spec is_less_than(self, other: Self) -> Bool
  spec exceeds_zero(self) -> Bool
  spec is_finite(self) -> Bool
}

// Floats are in the same order as their decimals, and are much quicker to compare.
pub F64 is Quantity {
  fn exact(self) -> Exact { Exact.of(self) }
  fn is_below(self, other: F64) -> Bool { self < other }
  fn is_positive(self) -> Bool { self > 0.0 }
  spec fn is_less_than(self, other: F64) -> Bool { self < other }
  spec fn exceeds_zero(self) -> Bool { self > 0.0 }
  spec fn is_finite(self) -> Bool { @is_finite() }
}
