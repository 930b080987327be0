// Decimal arithmetic that never rounds unless it's asked to.
//
// A float is taken to mean the decimal that it prints as, since that's the number a reader sees. So
// 0.3 is exactly three times 0.1 here, which it isn't in floats, and nothing can overflow.

import big { Integer }

// The number digits / 10^places / divisor. A decimal has no divisor, and an average needs one.
pub data Exact { digits: Integer, places: Size, divisor: Divisor? = none }

pub type Divisor = Integer where it.sign() > 0

pub fn Exact.of(value: F64) -> Exact {
  require value.is_finite()

  claim result.divisor is none

  printed = "{value}"  // As in "-12.5", "1.5e-7" or "1e+21".
  (mantissa, exponent_text) = printed.cut('e')
  (whole, fraction_text) = mantissa.cut('.')
  fraction = fraction_text else ""
  digits = Integer.parse_decimal(whole + fraction) else panic("a finite float prints as digits")
  exponent = (exponent_text else "0").to_int() else panic("a float's exponent is a number")
  places = fraction.size - exponent
  if places < 0 { return Exact { digits: shifted(digits, -places), places: 0 } }
  Exact { digits, places }
}

pub fn Exact.whole(number: Int) -> Exact { Exact { digits: Integer.from_int(number), places: 0 } }

pub fn Exact.power_of_ten(zeros: Size) -> Exact {
  Exact { digits: shifted(Integer.from_int(1), zeros), places: 0 }
}

pub fn Exact.sum(decimals: [Exact]) -> Exact {
  require decimals.all(number => number.divisor is none)

  claim result.is_sum_of(decimals)

  places = decimals.map(number => number.places).max() else 0
  var digits = Integer.from_int(0)
  for at, number in decimals {
    invariant digits.value() == decimals[..at].sum(each => each.top_at(places))

    digits = digits.add(shifted(number.digits, places - number.places))
  }

  Exact { digits, places }
}

// They're all decimals, and when they're written with the same places, their digits add up.
pub spec fn Exact.is_sum_of(self, decimals: [Exact]) -> Bool {
  @divisor is none
    and (every number in decimals { number.divisor is none and number.places <= @places })
    and @top() == decimals.sum(number => number.top_at(@places))
}

spec fn Exact.top_at(self, places: Int) -> Int { @top() * big.power(10, places - @places) }

// The number is top() / bottom().
pub spec fn Exact.top(self) -> Int { @digits.value() }

pub spec fn Exact.bottom(self) -> Int { big.power(10, @places) * value_of(@divisor) }

spec fn value_of(divisor: Divisor?) -> Int {
  claim result > 0

  if divisor is some(whole) { whole.value() } else { 1 }
}

// Whether this number is exactly numerator / denominator times the base.
pub spec fn Exact.is_times(self, numerator: Int, denominator: Int, base: Exact) -> Bool {
  @top() * denominator * base.bottom() == base.top() * numerator * @bottom()
}

pub spec fn Exact.is_same_as(self, other: Exact) -> Bool {
  opaque

  @is_times(1, 1, other)
}

// The distance between two numbers, multiplied by both of their bottoms.
pub spec fn Exact.scaled_distance_to(self, other: Exact) -> Int {
  difference = @top() * other.bottom() - other.top() * @bottom()
  max(difference, -difference)
}

pub fn Exact.is_zero(self) -> Bool { @digits.is_zero() }

// Unlike ==, this takes 1.5 and 1.50 to be the same.
pub fn Exact.equals(self, other: Exact) -> Bool { @compare(other) == 0 }

pub fn Exact.is_below(self, other: Exact) -> Bool { @compare(other) < 0 }

// Returns -1, 0 or 1, as this number is less than, equal to or greater than the other.
pub fn Exact.compare(self, other: Exact) -> Int {
  @times_bottom_of(other).compare(other.times_bottom_of(self))
}

pub fn Exact.abs(self) -> Exact {
  Exact { digits: @digits.abs(), places: @places, divisor: @divisor }
}

pub fn Exact.plus(self, other: Exact) -> Exact {
  places = max(@places, other.places)
  digits = @digits_over(places, other.divisor).add(other.digits_over(places, @divisor))
  Exact { digits, places, divisor: product(@divisor, other.divisor) }
}

pub fn Exact.distance_to(self, other: Exact) -> Exact {
  claim result.top() * @bottom() * other.bottom() == @scaled_distance_to(other) * result.bottom()

  places = max(@places, other.places)
  divisor = product(@divisor, other.divisor)
  (mine, theirs) = (@digits_over(places, other.divisor), other.digits_over(places, @divisor))
  spec common = big.power(10, places) * value_of(divisor)
  proof a_distance_scales(
    mine.value(),
    theirs.value(),
    common,
    @top(),
    @bottom(),
    other.top(),
    other.bottom(),
  )
  Exact { digits: mine.sub(theirs).abs(), places, divisor }
}

pub fn Exact.times(self, other: Exact) -> Exact {
  claim result.top() == @top() * other.top() and result.bottom() == @bottom() * other.bottom()

  proof big.exponents_add(10, @places, other.places)
  divisor = product(@divisor, other.divisor)
  Exact { digits: @digits.mul(other.digits), places: @places + other.places, divisor }
}

pub fn Exact.times_int(self, factor: Int) -> Exact {
  Exact { digits: @digits.mul_int(factor), places: @places, divisor: @divisor }
}

pub fn Exact.over(self, count: Size) -> Exact {
  require count > 0

  claim result.top() == @top() and result.bottom() == @bottom() * count

  Exact { digits: @digits, places: @places, divisor: product(@divisor, Integer.from_int(count)) }
}

pub fn Exact.hundredth(self) -> Exact {
  claim result.top() == @top() and result.bottom() == @bottom() * 100

  Exact { digits: @digits, places: @places + 2, divisor: @divisor }
}

// A tie is rounded away from zero.
pub fn Exact.divided_by(self, divisor: Exact, places: Size) -> Exact {
  claim result.places == places and result.divisor is none
  claim if divisor.top() > 0 {
    is_nearest(
      result.top(),
      @top() * divisor.bottom() * big.power(10, places),
      divisor.top() * @bottom(),
    )
  }

  proof big.exponents_add(10, divisor.places, places)
  dividend = multiplied(shifted(@digits, divisor.places + places), divisor.divisor)
  digits = dividend.div_rounded(divisor.times_bottom_of(self), :half_up)
    else panic("the divisor isn't zero")
  Exact { digits, places }
}

pub fn Exact.rounded(self, places: Size) -> Exact {
  claim if @divisor is none and @places <= places { result.is_same_as(self) }

  nearest = @divided_by(Exact.whole(1), places)
  prove if @divisor is none and @places <= places { nearest.is_same_as(self) } by {
    enough_places_lose_nothing(nearest.top(), @top(), @places, places)
  }

  nearest
}

// Whether it's the whole number that's nearest to top / bottom, with a tie going away from zero.
pub spec fn is_nearest(whole: Int, top: Int, bottom: Int) -> Bool {
  overshoot = if top < 0 { top - whole * bottom } else { whole * bottom - top }
  -bottom < 2 * overshoot <= bottom
}

// The zeros between the point and the first digit that isn't one. There are two in 0.0052. A
// divisor may add more, which aren't counted.
pub fn Exact.leading_zeros(self) -> Size { max(0, @places - @digits.magnitude.decimal().size) }

pub fn Exact.divisor_digits(self) -> Size { @divisor.map(whole => whole.decimal().size) else 0 }

// Writes a decimal with all of its places, and no sign, as in "1,234.50".
pub fn Exact.unsigned_text(self) -> Text {
  require @divisor is none

  digits = @digits.magnitude.decimal().pad_start(@places + 1, '0')
  point = digits.size - @places
  whole = digits[..point].with_commas()
  if @places == 0 { whole } else { "{whole}.{digits[point..]}" }
}

fn Exact.times_bottom_of(self, other: Exact) -> Integer {
  claim result.value() == @top() * other.bottom()

  multiplied(shifted(@digits, other.places), other.divisor)
}

// The digits that this number would have with more places, and a further divisor.
fn Exact.digits_over(self, places: Size, further: Divisor?) -> Integer {
  claim result.value() * @bottom()
    == @top() * big.power(10, places) * value_of(@divisor) * value_of(further)

  zeros: Size = places - @places
  proof big.exponents_add(10, zeros, @places)
  multiplied(shifted(@digits, zeros), further)
}

fn multiplied(take digits: Integer, factor: Divisor?) -> Integer {
  claim result.value() == digits.value() * value_of(factor)

  if factor is some(whole) { digits.mul(whole) } else { digits }
}

fn product(first: Divisor?, second: Divisor?) -> Divisor? {
  claim value_of(result) == value_of(first) * value_of(second)

  whole = first else return second
  multiplied(copy whole, second)
}

fn shifted(digits: Integer, zeros: Size) -> Integer {
  claim result.value() == digits.value() * big.power(10, zeros)

  if zeros == 0 { digits } else { digits.mul(Integer.from_int(10).pow(zeros)) }
}

// A decimal keeps its value if it's rounded to at least as many places as it has.
pub proof fn enough_places_lose_nothing(rounded: Int, digits: Int, had: Int, places: Int) {
  require 0 <= had <= places
  require is_nearest(rounded, digits * big.power(10, places), big.power(10, had))

  claim rounded * big.power(10, had) == digits * big.power(10, places)
}

// If a / b == c / d, then either both are below e / f, or neither is.
pub proof fn equal_fractions_compare_alike(a: Int, b: Int, c: Int, d: Int, e: Int, f: Int) {
  require b > 0, d > 0, a * d == c * b

  claim (a * f < e * b) == (c * f < e * d)
}

// If x / common == a / b and y / common == c / d, then the two pairs are as far apart.
proof fn a_distance_scales(x: Int, y: Int, common: Int, a: Int, b: Int, c: Int, d: Int) {
  require b > 0, d > 0, common > 0, x * b == a * common, y * d == c * common

  claim max(x - y, y - x) * b * d == max(a * d - c * b, c * b - a * d) * common
}

// If a / b < c / d, then e / f is above the first or below the second.
pub proof fn fractions_lie_on_a_line(a: Int, b: Int, c: Int, d: Int, e: Int, f: Int) {
  require b > 0, d > 0, f > 0, a * d < c * b

  claim a * f < e * b or e * d < c * f
}
